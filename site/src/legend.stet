// The key to the map.

pub view Legend() {
  <ul class="legend" aria-label="Key to the map">
    <li><i class="line suspect"></i>"Suspect"</li>
    <li><i class="line backup"></i>"Backed up"</li>
    <li><i class="line free"></i>"Running freely"</li>
    <li><i class="line hose"></i>"Hose"</li>
    <li><i class="lid"></i>"Cover"</li>
    <li><i class="lid shortlisted"></i>"On the shortlist"</li>
    <li><i class="plot"></i>"Private land"</li>
  </ul>
}
