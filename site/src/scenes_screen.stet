// The first screen, which lists the scenes.
import icons { Icon }
import ../../src/account
import ../../src/scenes
import ./layout { Shell }
import ./scene_forms { NewSceneDialog }

view ScenesScreen() at "/" in Shell {
  live me = await Server.account.me()
  live listed = await Server.scenes.list()
  var is_adding = false

  <title>"Scenes"</title>
  <header>
    <h1>"Scenes"</h1>
    if @me.may.has(:edit_scenes) {
      <button class="primary" on.click={@is_adding = true}>
        <Icon name={icons.plus}/>
        "Add a scene"
      </button>
    }
  </header>
  if @listed.is_empty() { <p class="empty">"No scenes yet"</p> }
  <ul class="list">
    for scene in @listed {
      <li><a href="/scenes/{scene.id}">"{scene.slate.number} {scene.slate.title}"</a></li>
    }
  </ul>
  if @is_adding { <NewSceneDialog on.close={@is_adding = false}/> }
}
