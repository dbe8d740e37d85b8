// Why a run stopped, and the exit code for that.
import io

pub table Trouble | exit_code: u8 {
  bad_text        | 1
  bad_option      | 2
  bad_files       | 2
  not_written     | 3
}

pub data Failure { trouble: Trouble, message: Text }

pub fn unusable(error: io.Error) -> Failure { Failure { trouble: :bad_files, message: "{error}" } }
