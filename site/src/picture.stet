// The picture of the mountain, with the trail and its camps.
import ./layout { camp_point }
import ./play
import ./scenery
import ./trail { Camp, base_camp }

pub view Picture() {
  live grade = play.id.grade
  live trail = layout.trail_path(@grade, base_camp, @grade.summit())

  <svg
    class="picture"
    viewBox="0 0 {layout.width} {layout.height}"
    role="group"
    aria-label="The mountain"
  >
    <scenery.Landscape id={play.id}/>
    <scenery.Cloud is_lifted={play.game.is_over()}/>
    <path class="trail-bed" d={@trail}/>
    <path class="trail" d={@trail}/>
    for camp in 0..=@grade.summit() { <CampMarker camp={camp}/> }
  </svg>
}

view CampMarker(camp: Camp) {
  <g
    class="camp"
    class.terminus={camp == base_camp or camp == play.id.grade.summit()}
    transform="translate({camp_point(play.id.grade, camp).svg()})"
  >
    <circle class="disc" r="20"/>
    <text class="camp-number">"{camp}"</text>
  </g>
}
