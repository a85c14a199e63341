// What's inside a pane in a preview. It's set at its real size, and then scaled with the window.
import browser
import ../rules/geometry { Direction }
import ../rules/reading { Script, margin }
import ../rules/tree { Content }
import ../state
import ./sample_text { Phrase }

const font = "Vazirmatn, system-ui, sans-serif"

// Fonts differ in width, so the prose is sized to have the characters that the figures assume.
var persian_fit = fit(:persian)
var english_fit = fit(:english)

fn fit(script: Script) -> F64 {
  if not window.supports("OffscreenCanvas") { return 1.0 }
  pen = OffscreenCanvas(1, 1).get_context("2d") else return 1.0
  pen.font = "100px {font}"
  words = sample_text.prose.map(it => it.written_in(script)).join(" ")
  F64(script.advance * words.char_count()) / pen.measure_text(words).width
}

// Prose keeps its own direction. The rest is the application's, and is in its language.
pub view Sample(content: Content, direction: Direction) {
  live script: Script = if direction == :rtl { :persian } else { :english }

  <div
    class="sample"
    aria-hidden="true"
    style.font-family={font}
    style.font-size="{state.text_size}px"
    style.padding-inline="{margin}px"
  >
    match content {
      :persian => <Prose script={:persian} fit={@persian_fit}/>
      :english => <Prose script={:english} fit={@english_fit}/>
      :files => <Lines phrases={sample_text.files} script={@script}/>
      :notes => <Lines phrases={sample_text.notes} script={@script}/>
      :glossary => for term in sample_text.glossary key term.english {
        <div class="line term">
          <span>{term.written_in(@script)}</span>
          <span>
            {term.written_in(if @script == :persian { :english } else { :persian })}
          </span>
        </div>
      }
    }
  </div>
}

view Prose(script: Script, fit: F64) {
  <div
    class="prose"
    lang={if script == :persian { "fa" } else { "en" }}
    dir={if script == :persian { "rtl" } else { "ltr" }}
    style.font-size="{fit}em"
  >
    for _ in 0..4 {
      for paragraph in sample_text.prose key paragraph.english {
        <p>{paragraph.written_in(script)}</p>
      }
    }
  </div>
}

view Lines(phrases: [Phrase], script: Script) {
  for phrase in phrases key phrase.english { <div class="line">{phrase.written_in(script)}</div> }
}
