// The small farm that most of this folder's tests begin with.

// `spawn` and `straw` are the cells of each supply after its kind. What a test adds begins at line
// 8, or a line later for each extra flush.
pub fn oyster_farm(
  spawn: Str = "1 kg | 10 days | Lab",
  straw: Str = "10 kg | 2 days | Mill",
  straw_per_block: Str = "2.5 kg",
  flushes: [Str] = ["21 days | 1 kg"],
) -> Text {
  """
    [supplies]
    spawn | spawn | {spawn}
    straw | substrate | {straw}
    [crops]
    oyster | spawn | 250 g | straw | {straw_per_block}
    [flushes]
    {flushes.map(flush => "oyster | {flush}").join("\n")}

    """
}
