// What has been typed into the form that corrects a numbered selection. Only its nicknames can
// change.
import ./forms { nicknames_in }
import ./names { Id }
import ./register { Register, Selection }

pub data NicknameForm { nicknames: Text = "" }

pub fn NicknameForm.to_correct(selection: Selection) -> NicknameForm {
  NicknameForm { nicknames: selection.nicknames.join(", ") }
}

// Gives the selection these nicknames, and returns its id.
pub fn NicknameForm.apply(self, edit register: Register, id: Id) -> Id {
  register.correct_selection(id, nicknames_in(@nicknames))
  id
}
