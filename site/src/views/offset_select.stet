import ../rules/clock { Offset, offset_text }
import ../rules/offsets { named_offsets }

pub view OffsetSelect(offset: Offset, on.choose: Offset, ...select) {
  <select value={offset} on.change={on.choose(value)} ...>
    for choice in named_offsets {
      <option value={choice.offset}>"{offset_text(choice.offset)} · {choice.places}"</option>
    }
  </select>
}
