// Where a setter writes a puzzle, and rewords it.
import editing { Draft }
import router
import ../../src/example
import ../../src/puzzle { Wording }
import ../../src/puzzles
import ./layout { Field, Shell }

view NewPuzzle() at "/new" in Shell {
  var draft = Draft<Wording>.blank()

  <title>"Set a puzzle"</title>
  <hgroup>
    <h1>"Set a puzzle"</h1>
    <p>"It stays a private draft until you've listed its insights and opened it."</p>
  </hgroup>
  <form
    class="long-form"
    edits={edit @draft}
    key={1}
    on.submit={
      id = await Server.puzzles.create(form)
      router.push("/desk/{id}")
    }
  >
    <WordingFields wording={edit @draft}/>
    <footer>
      <button
        type="button"
        class="ghost"
        on.click={
          id = await Server.example.load()
          router.push("/desk/{id}")
        }
      >
        "Start from a worked example"
      </button>
      <button class="primary">"Save the draft"</button>
    </footer>
  </form>
  <p class="muted">"Anyone can copy the worked example, so its hints are no secret."</p>
}

view RewordPuzzle(id: Text) at "/puzzles/{id}/edit" in Shell {
  live saved = await Server.puzzles.wording_to_edit(id)
  var draft = Draft.of(@saved)

  <title>"Edit the wording"</title>
  <h1>"Edit the wording"</h1>
  <form
    class="long-form"
    edits={edit @draft}
    key={id}
    on.submit={
      await Server.puzzles.reword(id, form)
      router.push("/puzzles/{id}")
    }
  >
    <WordingFields wording={edit @draft}/>
    <footer>
      <button type="button" on.click={router.push("/puzzles/{id}")}>"Cancel"</button>
      <button class="primary">"Save"</button>
    </footer>
  </form>
}

view WordingFields(edit wording: Draft<Wording>) {
  <Field label="Title" value={edit @wording.title} required autocomplete="off"/>
  <div>
    <label>
      "The puzzle"
      <textarea style.min-height="12rem" value={edit @wording.statement} required></textarea>
    </label>
  </div>
}
