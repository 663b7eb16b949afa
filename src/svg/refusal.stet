// Why a file can't be made into a job.

// A reason's name is the error's code.
pub table Reason    | status: u16 {
  bad_svg           | 400
  bad_request       | 400
  too_complex       | 413
  too_many_segments | 413
  no_size           | 422
  off_page          | 422
  unsupported       | 422
  unknown_color     | 422
  nothing_to_cut    | 422
}

// The message may quote the file, so it's for the member and not for the log.
pub data Refusal { reason: Reason, message: Text }

pub fn broken(what: Str) -> Refusal { Refusal { reason: :bad_svg, message: "{what} is broken." } }

pub fn unsupported(what: Str) -> Refusal {
  Refusal { reason: :unsupported, message: "{what} isn't supported." }
}

// For a file that would take too much memory to read.
pub fn too_complex(limit: Int, what: Str) -> Refusal {
  Refusal { reason: :too_complex, message: "A file may have {limit} {what}." }
}

// The start of a name or a value from the file, which may be megabytes long.
pub fn excerpt(text: Str) -> Str { text.first_bytes(100) }
