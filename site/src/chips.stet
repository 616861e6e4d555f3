// Riders as the notes beside the map show them, in the colors and shapes of their jerseys.
import ./riders { Club, Rider }

pub view ClubChip(club: Club) {
  <span class="chip {club.name}" aria-hidden="true"></span>
}

// The leader is on the right.
pub view RiderChips(group: [Rider]) {
  <span class="group">
    for rider in group {
      <span
        class="chip {rider.club.name}"
        class.impatient={rider.is_impatient}
        role="img"
        aria-label="{if rider.is_impatient { "impatient " } else { "" }}{rider.club.member}"
      ></span>
    }
  </span>
}
