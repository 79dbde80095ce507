// Why a call was refused.

pub type Problem =
  | bad_shape
  | unknown_student
  | already_enrolled
  | bad_path
  | missing
  | not_a_folder
  | not_a_file
  | already_exists
  | into_itself
  | not_restorable
  | no_room(Shortage)

// The blocks that a save needs, and the most that it could have had.
pub data Shortage { needed: Size, available: Size }

pub Problem is Shown {
  fn text(self) -> Text {
    match self {
      :bad_shape => "a volume has under 2^32 blocks of at least 1 byte, and at most 2^48 bytes"
      :unknown_student => "no such student is enrolled"
      :already_enrolled => "that student is already enrolled"
      :bad_path => "the path contains . or .., or names the home folder where that isn't allowed"
      :missing => "there's no such file or folder"
      :not_a_folder => "a file is where a folder has to be"
      :not_a_file => "a folder is where a file has to be"
      :already_exists => "something already has that name"
      :into_itself => "a folder can't be moved into itself"
      :not_restorable => "that isn't on this student's list of losses"
      :no_room(Shortage { needed, available }) => {
        "the file needs {needed.with_noun("block", "blocks")}, and there's room for {available}"
      }
    }
  }
}

// The one panic that the proofs allow. It takes 2^32 files and folders at once, or a count of 2^63.
pub fn counter_is_full() -> never { panic("the volume has run out of numbers") }
