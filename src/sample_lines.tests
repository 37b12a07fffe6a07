// A line of each kind that a log may have, for the tests of audit.stet and audit_command.stet.
import ./comparison { Verdict }

pub type Fate = ignored | judged | malformed | bad

// What each of these does was worked out by hand. The first four are named for their harms.
pub table SampleLine | text: Str | fate: Fate | verdict: Verdict? = none | missing: Int = 0
    | stray: Int = 0 | beyond: Int = 0 | repeated: Int = 0 {
  wrong          | "a 100 10 bytes=4294967296-4294967298" | :judged | :overflow | 0   | 3 | 0  | 0
  refused        | "a 350 100 bytes=0-999"                | :judged | :policy   | 350 | 0 | 0  | 0
  overrun        | "a 350 100 bytes=-10,-20"              | :judged | :policy   | 0   | 0 | 50 | 60
  doubled        | "a 200 100 bytes=0-6,0-6"              | :judged | :policy   | 0   | 0 | 0  | 7
  whole_file     | "a 200 100 bytes=0-"                   | :judged | :same
  final_slice    | "a 350 100 bytes=300-349"              | :judged | :same
  trailing_comma | "a 200 100 bytes=0-9,"                 | :malformed
  extra_column   | "a 350 100 bytes=0-999 416"            | :malformed
  spaced_name    | "a 2 350 100 bytes=0-999"              | :malformed
  too_short      | "a 350 100"                            | :bad
  empty_slices   | "a 200 0 bytes=0-9"                    | :bad
  blank          | " "                                    | :ignored
  comment        | "# a 350 100 bytes=0-999"              | :ignored
}

// Returns the line with this name in place of its own, if it has one.
pub fn SampleLine.with_name(self, name: Str) -> Text {
  if @text.strip_prefix("a ") is some(fields) { "{name} {fields}" } else { @text }
}
