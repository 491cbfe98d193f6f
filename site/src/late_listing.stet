// Warns that some of a failure is from before its equipment first supplied any home or was in
// any need.

pub view LateListing(name: Str) {
  <div class="alert warning">
    "{name} was down before it was listed as supplying any home or meeting any need. "
    "That time earns nothing until a manager dates the equipment back."
  </div>
}
