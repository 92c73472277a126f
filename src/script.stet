// The script: who says what, in the order that it should be read.
import ./entries { Mistake, Speaker }
import ./wording { Wording }

// A line is known by the row of the script that it starts on.
pub data Line { row: Int, speaker: Speaker, wording: Wording }

pub fn read(file: Str) -> List<Line> {
  var lines = List<Line>()
  for entry in entries.split(file) {
    row = entry.row
    speech = entries.read_speech(row, entry.text)
    if speech.wording.size() == 0 { fail Mistake { row, message: "this line has no words" } }
    lines.push(Line { row, speaker: speech.speaker, wording: speech.wording })
  }

  lines
}
