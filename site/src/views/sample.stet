// What's inside a pane in a preview. It's set at its real size, and then scaled with the window.
import browser
import ../rules/geometry { Area, Direction }
import ../rules/reading { Script, margin }
import ../rules/tree { Content }
import ../state
import ./sample_text { Phrase }

const font = "Vazirmatn, system-ui, sans-serif"

// Fonts differ in width, so the prose is sized to have the characters that the figures assume.
var persian_fit = fit(:persian)
var english_fit = fit(:english)

fn fit(script: Script) -> F64 {
  if not window.supports("OffscreenCanvas") { return 1.0 }
  pen = OffscreenCanvas(1, 1).get_context("2d") else return 1.0
  pen.font = "100px {font}"
  words = sample_text.prose.map(it => it.written_in(script)).join(" ")
  F64(script.advance * words.char_count()) / pen.measure_text(words).width
}

// Prose keeps its own direction. The rest is the application's, and is in its language.
pub view Sample(area: Area, content: Content, direction: Direction) {
  live script: Script = if direction == :rtl { :persian } else { :english }

  // Every preview is set again at each move of a drag, so a pane gets little more than fills it. A
  // paragraph takes at least 150 squares of the text's size, and is at least two of them high.
  live size = state.text_size
  live paragraphs =
    min(area.width * area.height / (150 * @size * @size), area.height / (2 * @size)) + 1

  <div
    class="sample"
    aria-hidden="true"
    style.width="{area.width}px"
    style.font-family={font}
    style.font-size="{@size}px"
    style.padding-inline="{margin}px"
  >
    match content {
      :persian => <Prose script={:persian} fit={@persian_fit} paragraphs={@paragraphs}/>
      :english => <Prose script={:english} fit={@english_fit} paragraphs={@paragraphs}/>
      :files => <Lines phrases={sample_text.files} script={@script}/>
      :notes => <Lines phrases={sample_text.notes} script={@script}/>
      :glossary => for term in sample_text.glossary key term.english {
        <div class="line term">
          <span>{term.written_in(@script)}</span>
          <span>
            {term.written_in(if @script == :persian { :english } else { :persian })}
          </span>
        </div>
      }
    }
  </div>
}

view Prose(script: Script, fit: F64, paragraphs: Int) {
  <div
    class="prose"
    lang={if script == :persian { "fa" } else { "en" }}
    dir={if script == :persian { "rtl" } else { "ltr" }}
    style.font-size="{fit}em"
  >
    for i in 0..paragraphs {
      <p>{sample_text.prose[i % sample_text.prose.size].written_in(script)}</p>
    }
  </div>
}

view Lines(phrases: [Phrase], script: Script) {
  for phrase in phrases key phrase.english { <div class="line">{phrase.written_in(script)}</div> }
}
