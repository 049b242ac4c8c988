// What several forms have in common.
import unicode

// Why a form can't ask for its entry to be confirmed yet.
pub data NotReady { reason: Text }

// Returns a name as it's recorded, with one space between its words and none around them.
pub fn tidy(typed: Str) -> Text { unicode.words(typed).join(" ") }

pub fn nicknames_in(typed: Str) -> List<Text> {
  typed.split(',').map(tidy).filter(nickname => not nickname.is_empty())
}
