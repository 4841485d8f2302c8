// The name, spelled out for the agent to read to the caller.
import ../rules/readback { Passage, Spoken }

pub view Readback(passages: List<Passage>) {
  live has_corrections =
    passages.any(passage => passage.words.any(word => word.any(it => it.is_corrected)))

  <section class="panel readback" aria-labelledby="readback-heading">
    <header>
      <h2 id="readback-heading">"Read it back"</h2>
      <p class="muted">
        if @has_corrections {
          "Stress the underlined letters."
        } else {
          "Ask the caller to follow in the passport."
        }
      </p>
    </header>
    <div class="passages">
      for passage in passages { <Words passage={passage}/> }
    </div>
  </section>
}

view Words(passage: Passage) {
  <div>
    <h3>{passage.label}</h3>
    <div class="words">
      for at, word in passage.words key at {
        <ol class="word">
          for place, spoken in word key place { <Card spoken={spoken}/> }
        </ol>
      }
    </div>
  </div>
}

view Card(spoken: Spoken) {
  <li class.corrected={spoken.is_corrected}>
    <b>"{spoken.code}"</b>
    <span class="sr-only">" as in "</span>
    <span>{spoken.word}</span>
    if spoken.stands_for is some(accented) { <small>" for {accented}"</small> }
  </li>
}
