// The drawings of ropes and slides.
import ./cloud
import ./layout { Curve }
import ./link_curves
import ./play
import ./trail { Link }

pub type Look = guess | preview | real | mistaken

// This is empty until the cloud has lifted.
live real_curves =
  link_curves.together_at_ending(play.id.grade, cloud.ending?.trail.links() else [])

pub fn curve_of(link: Link) -> Curve {
  @real_curves.get(link) else link_curves.alone(play.id.grade, link)
}

pub view LinkDrawing(link: Link, look: Look) {
  live curve = curve_of(link)

  <g
    class="span {look.name}"
    class.rope={link.is_rope()}
    class.slide={not link.is_rope()}
    role="img"
    aria-label={describe(link)}
  >
    <path class="edge" d={@curve.svg()}/>
    <path class="body" d={@curve.svg()}/>
    <path class="grain" d={@curve.svg()}/>
    <path class="arrow" d="M 11 0 L -11 -12 L -6 0 L -11 12 Z" transform={arrow_placement(@curve)}/>
  </g>
}

pub fn describe(link: Link) -> Text {
  "{if link.is_rope() { "rope" } else { "slide" }} from {link.from} to {link.to}"
}

// The arrowhead stops just short of the camp that it points to.
fn arrow_placement(curve: Curve) -> Text {
  var along = 1.0
  while along > 0.5 and curve.at(along).minus(curve.end).length() < 36.0 { along -= 0.01 }
  heading = curve.end.minus(curve.at(along - 0.02))
  "translate({curve.at(along).svg()}) rotate({heading.y.atan2(heading.x).to_degrees().to_fixed(0)})"
}
