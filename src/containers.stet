// A container as the message describes it.
import ./cells { Cell, Length }

// Any piece of equipment: there's one for each EQD or EQA segment, whatever is wrong with it.
pub data Container {
  segment: Int,
  number: Text,
  kind: Text = "CN",          // CN for a container, BB for breakbulk, CH for a chassis, and so on
  is_attached: Bool = false,  // from EQA, as for a flat rack that's bundled on another
  size_type: Text = "",
  position: Text = "",  // as it was written
  cell: Cell? = none,   // none if the position is missing or can't be read
  kilograms: Int? = none,
  load_port: Text = "",
  discharge_port: Text = "",
}

pub fn Container.length(self) -> Length { Length.from_size_type(@size_type) }

pub fn Container.name(self) -> Text {
  if @number.is_blank() { "(unnumbered, segment {@segment})" } else { @number }
}
