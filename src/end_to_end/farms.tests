// The small farms that this folder's tests share.

// What a test adds begins at line 9, under [orders].
pub const oyster_farm = """
  [supplies]
  spawn | spawn | 1 kg | 10 days | Lab
  straw | substrate | 10 kg | 2 days | Mill
  [crops]
  oyster | spawn | 250 g | straw | 1 kg
  [flushes]
  oyster | 21 days | 1 kg
  [orders]

  """
