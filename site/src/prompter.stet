// The script of the card that's being read. Its words light up at the station's pace.
import unicode
import ./direction { isolated }
import ./rules/cards { Card }
import ./rules/message { Message }
import ./rules/script { heading_for, script_for, word_count }
import ./rules/station { Pace }

pub view Prompter(card: Card, message: Message, pace: Pace, since: Moment) {
  var now = Clock.now()
  live at = (@now - since).ms() * pace / 60_000
  live script = script_for(card, message)
  live heading = heading_for(card, message, isolated)

  task keep_pace {
    run while @at < @script.words()

    loop {
      await sleep(100ms)
      @now = Clock.now()
    }
  }

  <div class="prompter">
    <p class="procedure"><Words text={@heading} at={@at}/></p>
    <p class="body" dir="auto"><Words text={@script.body} at={@at - word_count(@script.heading)}/></p>
    <p class="procedure">
      <Words text={@script.ending} at={@at - @script.words() + word_count(@script.ending)}/>
    </p>
  </div>
}

// `at` is the place of the word to say now, and is out of range while that is in another line.
view Words(text: Str, at: Int) {
  for i, word in unicode.words(text) key i { <span class.now={i == at}>{word}</span> " " }
}
