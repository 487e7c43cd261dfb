// The check on names follows each side of each version name separately.
import ./journal { Side }

// The paths that take only this side of the versions with this name.
pub data Case { version: Text, side: Side }

pub fn Case.opposite(self) -> Case {
  Case { ..self, side: if @side is :new { :old } else { :new } }
}

// Says whether this case's paths can come to a point that stands on all of these sides.
pub fn Case.can_reach(self, stands_on: Set<Case>) -> Bool {
  stands_on.is_empty() or not stands_on.has(@opposite())
}
