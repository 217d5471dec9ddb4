// Runs the stages of packing on a text that arrives all at once, for the tests of other modules.
import ./pack_job { Job }
import ./pack_text { default_long_line }

// Returns the packed file, with the text's decks after any that the job already has.
pub fn pack(text: [u8], take job: Job, long_line: Size = default_long_line) -> List<u8> {
  source: List<u8>? = copy text
  pack_text.pack(source, (edit rest) => rest.take(), job, long_line).finish()
}
