// Each mountain has an address, such as /?grade=alp&number=12, so that it can be sent to a friend.
import router

import ./mountain { Grade, MountainId, Number }

pub fn of(id: MountainId) -> Href { "?grade={id.grade.name}&number={id.number}" }

// The mountain that the page's address names, if it names one.
pub fn mountain() -> MountainId? {
  grade = try Grade.from_name(try router.query("grade"))
  number = try Number.of(try router.query("number")?.to_int())
  MountainId { grade, number }
}
