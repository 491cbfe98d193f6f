// Warns that some of a failure is from before its equipment first supplied any home.

pub view LateListing(name: Str) {
  <div class="alert warning">
    "{name} was down before it was listed as supplying any home. "
    "That time earns nothing until a manager dates the equipment back."
  </div>
}
