// The key to the map.
import ./practice

pub view Legend() {
  <div class="legend">
    <p>
      if practice.found is not none {
        "The star marks where the blockage was."
      } else if practice.is_on {
        "Pick a cover to look under it, or to jet from it."
      } else {
        "Pick a property to tick it as backing up, or a cover to say what's under it."
      }
    </p>
    <ul aria-label="Key to the map">
      <li><i class="line suspect"></i>"Suspect"</li>
      <li><i class="line jetted"></i>"Jetted, met nothing"</li>
      <li><i class="line backup"></i>"Backed up"</li>
      <li><i class="line free"></i>"Running freely"</li>
      <li><i class="line hose"></i>"Hose"</li>
      <li><i class="lid"></i>"Cover"</li>
      <li><i class="lid shortlisted"></i>"Shortlisted"</li>
      <li><i class="plot"></i>"Private land"</li>
    </ul>
  </div>
}
