// One of an approval's moves, which staff follow until it's done.
import json { Json }
import sql { Row }

pub type Kind = transfer | purchase
pub Kind is Row

pub type State = open | ordered | done | cancelled
pub State is Json
pub State is Row

pub data Task is Json, Row {
  id: Int,
  item: Text,
  replay_id: Int,
  kind: Kind,
  from_site: Text?,  // A purchase has none.
  to_site: Text,
  quantity: Size,
  done: Size,  // The units of the movements that name it.
  state: State,
}

pub fn Task.is_unfinished(self) -> Bool { @state is :open | :ordered }
