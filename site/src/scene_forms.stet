// The dialogs that add a scene and edit one.
import editing { Draft }
import router
import widgets/dialog
import ../../src/scenes { Slate }
import ./layout { Field }

pub view NewSceneDialog(on.close) {
  var draft = Draft<Slate>.blank()

  <dialog.Dialog aria-label="New scene" on.close={on.close()}>
    <form
      edits={edit @draft}
      key="new"
      on.submit={
        id = await Server.scenes.add(form)
        router.push("/scenes/{id}")
      }
    >
      <h2>"New scene"</h2>
      <SlateFields slate={edit @draft}/>
      <footer>
        <button type="button" on.click={on.close()}>"Cancel"</button>
        <button class="primary">"Add scene"</button>
      </footer>
    </form>
  </dialog.Dialog>
}

pub view EditSceneDialog(id: Text, slate: Slate, on.close) {
  var draft = Draft.of(slate)

  <dialog.Dialog aria-label="Edit the scene" on.close={on.close()}>
    <form
      edits={edit @draft}
      key={id}
      on.submit={
        await Server.scenes.change(id, form)
        on.close()
      }
    >
      <h2>"Edit the scene"</h2>
      <SlateFields slate={edit @draft}/>
      <footer>
        <button type="button" on.click={on.close()}>"Cancel"</button>
        <button class="primary">"Save"</button>
      </footer>
    </form>
  </dialog.Dialog>
}

view SlateFields(edit slate: Draft<Slate>) {
  <Field label="Number" value={edit @slate.number} placeholder="14A" required autofocus/>
  <Field label="Title" value={edit @slate.title} placeholder="Ext. Chain Bridge, dusk" required/>
  <Field label="Shooting day, if it's known" value={edit @slate.shoots_on} type="date"/>
}
