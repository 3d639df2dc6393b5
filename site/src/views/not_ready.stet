import icons { Icon }
import ../office
import ../rules/records { Obstacle }
import ../rules/wording

// Stands in for a screen while the schools can't be compared.
pub view NotReady(obstacle: Obstacle, children: view()) {
  <main class="flow narrow">
    <div class="empty">
      <Icon name={icons.folder_open}/>
      <h1>"There's nothing to compare yet"</h1>
      <p>{wording.obstacle(obstacle, office.loaded)}</p>
      <a class="button primary" href="/files">"Load the schools' files"</a>
    </div>
    children()
  </main>
}
