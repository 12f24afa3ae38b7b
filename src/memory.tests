type Small = Int where 0 <= it <= 11
type Action = place(Small, Small) | lift(Small, Small) | is_free(Small, Small)

test "agrees with a list that has a label for each byte" (actions: List<Action>) {
  var memory = Memory(), shifts = List<Int?>.filled(24, none)
  for shift, action in actions {
    match action {
      :is_free(start, extra) => {
        end = start + extra + 1
        expect memory.is_free(start, end) == shifts[start..end].all(label => label is none)
      }
      :place(start, extra) => {
        end = start + extra + 1
        has_room = shifts[start..end].all(label => label is none)
        expect memory.place(Run { start, end, shift }) == has_room
        if has_room { shifts[start..end].fill(shift) }
      }
      :lift(start, extra) => {
        lifted = memory.lift(start, start + extra + 1)
        if shifts[start] is some(label) {
          var end: Int = start
          while end <= start + extra and shifts[end] == label { end += 1 }
          expect lifted == Run { start, end, shift: label }
          shifts[start..end].fill(none)
        } else {
          expect lifted is none
        }
      }
    }
  }
}
