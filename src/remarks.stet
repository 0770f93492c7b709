// What the substitute writes in the notebook's margin.

pub type Occasion = honest | impostor | silence | chorus | look | whole_class

// `strain` counts what has gone wrong so far, and decides the tone. `variety` picks among the three
// remarks in that tone.
pub fn remark(occasion: Occasion, strain: Size, variety: Size) -> Text {
  tone = if strain < 3 { 0 } else if strain < 6 { 1 } else { 2 }
  ladder(occasion)[3 * tone + variety % 3]
}

// Three remarks that are serene, three that are uneasy, and three that are past help.
fn ladder(occasion: Occasion) -> [Str; 9] {
  match occasion {
    :honest => [
      "What a pleasant class.",
      "Good posture, for a boomerang.",
      "Nicely varnished.",
      "Present. Suspiciously so.",
      "Answered to own name. Gold star.",
      "So it can be done.",
      "I no longer know what this proves.",
      "Own name, own voice. What are they planning?",
      "Wept a little.",
    ]
    :impostor => [
      "A slight cold, poor thing.",
      "Voices change so quickly at that age.",
      "Odd acoustics in this room.",
      "I had thought that voice was taken.",
      "They must be cut from the same tree.",
      "I wrote 'present'. In ink.",
      "What is a name, really?",
      "I may also be one of them. Check later.",
      "I have a DEGREE.",
    ]
    :silence => [
      "Shy, I expect.",
      "Must ask about the draft from that window.",
      "Probably sharpening a pencil.",
      "I could hear the clock. I dislike the clock.",
      "Have asked the caretaker for nails.",
      "Was told this was the easy class.",
      "I call into the void. The void is also out.",
      "Nobody has ever been here.",
      "The lighthouse is still hiring.",
    ]
    :chorus => [
      "Such enthusiasm!",
      "There seems to be an echo.",
      "Should try out for the choir.",
      "One pupil should not be able to harmonize.",
      "Counted them again. Did not help.",
      "Nobody needs to be that present.",
      "HOW MANY OF THEM ARE THERE.",
      "They are legion, and they are bent.",
      "(The pen has gone through the page here.)",
    ]
    :look => [
      "Just admiring the room.",
      "Thought I felt a breeze.",
      "A good teacher makes eye contact.",
      "Hurt my neck. Worth it.",
      "I was happier facing the board.",
      "The window was shut. I SHUT it.",
      "Some things cannot be unseen.",
      "Have eaten the chalk.",
      "Threw my resignation away. It came back.",
    ]
    :whole_class => [
      "Full attendance, and so quiet!",
      "A very united class.",
      "They all sound so alike. Sweet.",
      "I gave that lesson to one stick.",
      "I had put them into GROUPS.",
      "Asked them to pair up. It managed.",
      "There is only one boomerang. There only ever was.",
      "It will be attending its own reunion.",
      "Give it the school. Give it my car.",
    ]
  }
}

test "no remark is used for two things" {
  var seen = Set<Text>()
  for occasion in Occasion.all {
    for strain in [0, 3, 20] {
      for variety in 0..3 { expect seen.add(remark(occasion, strain, variety)) }
    }
  }
}
