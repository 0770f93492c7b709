// What a room asks of the outside world. Rooms write here, and the school carries it out.

pub data Letter { to: Text, text: Text }

pub data Post {
  letters: List<Letter> = [],
  alarm: Size? = none,  // Wakes the room after this many beats, in place of any earlier alarm.
}

pub fn Post.tell(edit self, name: Str, line: Str) {
  @letters.push(Letter { to: name, text: "{line}\n" })
}

pub fn Post.tell_all(edit self, names: [Text], line: Str) {
  for name in names { @tell(name, line) }
}
