// What a room asks of the outside world. Rooms write here, and the school carries it out.
import ./register { are_different }

pub data Letter { to: Text, text: Text }

pub type AlarmRequest =
  | keep
  | set(beats: Size)  // Wakes the room after this long, in place of any earlier alarm.
  | cancel

pub data Post { letters: List<Letter> = [], alarm: AlarmRequest = :keep }

// All that a player will read.
pub spec fn Post.sent_to(self, name: Str) -> [u8] {
  @letters.flat_map(letter => if letter.to == name { letter.text.bytes } else { [] })
}

pub spec fn as_line(line: Str) -> [u8] { line.bytes + ['\n'] }

pub fn Post.tell(edit self, name: Str, line: Str) {
  claim @alarm == old @alarm
  claim every reader: Text {
    @sent_to(reader) == (old self).sent_to(reader) + if reader == name { as_line(line) } else { [] }
  }

  @letters.push(Letter { to: name, text: "{line}\n" })
}

pub fn Post.tell_all(edit self, names: [Text], line: Str) {
  claim @alarm == old @alarm
  claim every reader in names {
    if are_different(names) {
      @sent_to(reader) == (old self).sent_to(reader) + as_line(line)
    }
  }

  for at, name in names {
    invariant every reader: Text {
      if are_different(names) {
        @sent_to(reader)
          == (old self).sent_to(reader) + if names[..at].has(reader) { as_line(line) } else { [] }
      }
    }

    @tell(name, line)
  }
}
