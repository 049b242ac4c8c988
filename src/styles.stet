// The styles that several screens share.
import extra/tui { Style }

pub const muted = Style { dim: true }

// Something that a breeder should see before going on.
pub const notice = Style { color: :yellow, bold: true }
