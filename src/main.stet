// ricecross FILE
//
// Registers rice crosses and selections on a full screen. When it ends, it prints their field tags.
import cli
import io
import screen_io { ScreenIo }
import sockets
import system
import tasks
import terminal
import zone { Zone }
import extra/term_ui as ui
import ./app { App }
import ./store { Store }
import ./view

// Nothing writes a file except a change to the store, which first checks what the file holds.
claim never uses files except [files.read, Store.change]

// Registers rice crosses in FILE, which is created at the first save.
data Options { file: cli.File }

Options is cli.Cli { file as "FILE" }

// How long the program has to finish after a signal such as SIGTERM. It has to outlast a comparison
// of two large family trees, which can't be interrupted, or the tags would be lost.
const time_to_stop = 1m

// Takes over the terminal, runs the view until it ends, and then puts the terminal back.
fn run_on_screen(edit app: App, local: Zone) -> ui.Ending {
  // With the mouse off, a tag's text can be selected and copied as usual.
  options = ui.Options { uses_mouse: false }
  (ending, received) = terminal.full_screen(time_to_stop, screen => with ScreenIo = screen.io() {
    ui.run(edit app, options, (edit draft, edit provider) => with ui.View = edit provider {
      // After a signal, keys that were typed ahead mustn't keep the tags waiting.
      if tasks.yield_now() { view.show(edit draft, local.to_local(Clock.now()).date) }
    })
  })

  // If a signal stopped the program, it exits by that signal once main has returned.
  if received is some(signal) { Signals.exit_with_signal(signal) }
  ending
}

// Prints this run's tags as the file has them now, since another copy may have
// changed them. Returns false if they had to be printed as they were last seen.
fn print_tags(take store: Store) -> Bool {
  if store.tags.names.is_empty() { return true }
  var is_checked = true
  store.refresh() catch trouble {
    reason = system.unquoted_line(trouble.message)
    Log.line("ricecross: these tags couldn't be checked against the file: {reason}")
    is_checked = false
  }

  if store.tags.is_changed_by_others(store.register) {
    Log.line("ricecross: someone else has changed these crosses or selections, or their tags")
  }

  for text in store.tags.texts(store.register) { Console.print("{text}\n") }
  is_checked
}

fn main() -> u8 {
  options = cli.read<Options>("ricecross") catch e { return cli.report(e) }
  opened = Store.open(options.file.path()) catch trouble {
    return io.report(1, "ricecross: {system.unquoted_line(trouble.message)}")
  }

  local = zone.local(system.time_zone()) catch e {
    return io.report(1, "ricecross: can't tell today's date: {e}")
  }

  var app = App.new(opened)
  ending = run_on_screen(edit app, local) catch e {
    return io.report(1, "ricecross: can't use the terminal: {e}")
  }

  // A signal that comes now waits for the last of the tags.
  (is_checked, received) = sockets.until_signal([:term, :int, :hup, :quit], time_to_stop, () => {
    tasks.uncanceled(forever, () => print_tags(app.store))
  })

  if received is some(signal) { Signals.exit_with_signal(signal) }
  match ending {
    :quit => if is_checked { 0 } else { 1 }
    :interrupted => 130  // as a shell reports Ctrl-C
  }
}
