import ../rules/tune { Chime }

// A chime's number on its color, at the size of the text around it.
pub view Disc(chime: Chime) { <span class="disc chime-{chime}">"{chime}"</span> }

// Draws a sentence with each chime's number as a disc. A number is a chime's if it follows the word
// "chime" or "chimes", or is the second of "chimes 2 and 5".
pub view Sentence(text: Text) {
  live words = text.split(' ').list().map(word => copy word)

  for at, word in @words key at {
    if at > 0 { " " }
    if names_chime(@words[..at]) and Chime.of(word[..1].to_int() else 0) is some(chime) {
      <Disc chime={chime}/>
      {word[1..]}
    } else {
      {word}
    }
  }
}

fn names_chime(words_before: [Text]) -> Bool {
  words_before is [.., "chime" | "Chime" | "Chimes"] | [.., "Chimes", _, "and"]
}
