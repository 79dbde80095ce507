// Why a call was refused.

pub type Problem = bad_path | missing | not_a_folder

pub Problem is Shown {
  fn text(self) -> Text {
    match self {
      :bad_path => "a path can't contain . or .., and this call can't be given the home folder"
      :missing => "there's no such file or folder"
      :not_a_folder => "a file is where a folder has to be"
    }
  }
}
