// Splits a plug into stages. The crew pumps one, pulls up to its top, circulates the spare cement
// out, and pumps the next from there.

part of row

pub data Stage { span: Span, pumping: Pumping }

// There's no total of water, since a crew might pump it in one go.
pub data Schedule {
  // The total for all the stages.
  sacks: Int,
  // Deepest first, which is the order that they're pumped in. There's always at least one.
  stages: List<Stage>,
}
