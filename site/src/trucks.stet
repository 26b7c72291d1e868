// One owner's trucks, as they or the secretary see them.
import ../../share/registration { Registration }
import ../../src/profile
import ./parts { Plate }

pub view TruckList(trucks: [Registration]) {
  if trucks.is_empty() { <p class="muted">"No trucks are listed."</p> }
  <ul class="list">
    for truck in trucks key truck.plate {
      <li>
        <div><Plate truck={truck}/></div>
        <button
          class="ghost small"
          aria-label="Remove {truck}"
          on.click={await Server.profile.remove_truck(truck)}
        >
          "Remove"
        </button>
      </li>
    }
  </ul>
}
