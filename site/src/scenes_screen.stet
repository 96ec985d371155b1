// The first screen, which lists the scenes.
import icons { Icon }
import widgets/dialog
import ../../src/account
import ../../src/scenes
import ./layout { Field, Shell }

view ScenesScreen() at "/" in Shell {
  live me = await Server.account.me()
  live listed = await Server.scenes.list()
  var is_adding = false

  <title>"Scenes"</title>
  <header>
    <h1>"Scenes"</h1>
    if @me.may.has(:edit_scenes) {
      <button class="primary" on.click={@is_adding = true}>
        <Icon name={icons.plus}/>
        "Add a scene"
      </button>
    }
  </header>
  if @listed.is_empty() { <p class="empty">"No scenes yet"</p> }
  <ul class="list">
    for scene in @listed { <li>"{scene.slate.number} {scene.slate.title}"</li> }
  </ul>
  if @is_adding { <NewSceneDialog on.close={@is_adding = false}/> }
}

view NewSceneDialog(on.close) {
  <dialog.Dialog aria-label="New scene" on.close={on.close()}>
    <form
      on.submit={
        _ = await Server.scenes.add(form)
        on.close()
      }
    >
      <h2>"New scene"</h2>
      <Field label="Number" name="number" required autofocus/>
      <Field label="Title" name="title" required/>
      <Field label="Shooting day, if it's known" name="shoots_on" type="date"/>
      <footer>
        <button type="button" on.click={on.close()}>"Cancel"</button>
        <button class="primary">"Add scene"</button>
      </footer>
    </form>
  </dialog.Dialog>
}
