// The picture of the mountain, with the trail and its camps.
import ./asking
import ./camps { CampButton }
import ./climber { Climber }
import ./cloud
import ./layout
import ./links { LinkDrawing }
import ./pencil
import ./play
import ./scenery
import ./shown
import ./trail { base_camp }

pub view Picture() {
  live grade = play.id.grade
  live trail = layout.trail_path(@grade, base_camp, @grade.summit())

  <svg
    class="picture"
    viewBox="0 0 {layout.width} {layout.height}"
    role="group"
    aria-label="The mountain"
    on.pointerup={pencil.release(event.id, none)}
    on.pointerleave={pencil.release(event.id, none)}
    on.pointercancel={pencil.release(event.id, none)}
  >
    <scenery.Landscape id={play.id}/>
    <scenery.Cloud is_lifted={cloud.ending is not none}/>
    <path class="trail-bed" d={@trail}/>
    <path class="trail" d={@trail}/>
    for index, day in shown.days key index {
      <path class="route" d={layout.trail_path(@grade, day.start, day.stop)}/>
    }
    if cloud.ending is some(ending) {
      for link in ending.mistakes key link.from { <LinkDrawing link={link} look={:mistaken}/> }
      for link in ending.trail.links() key link.from { <LinkDrawing link={link} look={:real}/> }
    } else {
      for link in play.game.map.links() key link.from { <LinkDrawing link={link} look={:guess}/> }
      for link in cloud.links_met key link.from { <LinkDrawing link={link} look={:real}/> }
    }
    if pencil.preview is some(link) { <LinkDrawing link={link} look={:preview}/> }
    <asking.Pointers/>
    for camp in 0..=@grade.summit() { <CampButton camp={camp}/> }
    <Climber/>
  </svg>
}
