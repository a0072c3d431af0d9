# Notes

## Open questions
SPEC.md is a short brief, so these were decided without the owner.

- **When does a cold box's life start?** On the morning of day 1, unless the order says that the
  road end has a fridge. Then it starts on the morning that the box leaves. The day of arrival
  counts as a whole 24 hours, since nobody knows at what hour the porter gets in.
- **How much rest is enough?** The order says how many days anyone may walk in a row. Every trip
  also ends with a paid rest day at home.
- **What is a fair load?** One that fills the same share of what its porters agreed to carry as the
  other loads do, as nearly as whole packages allow. Only routine goods are delayed to get there.
- **How are porters paid?** By the day, including rest and walking unloaded, plus a rate for each
  kilogram on each stage. Rations and lodges are paid for on top of that.

## Rules that must always hold
1. Nobody carries more than their agreed weight for that stage, counting food and personal gear.
2. Chilled goods arrive within their box's cold life, or aren't sent.
3. Every porter gets their rest and walks home, and is never needed in two places at once.
4. Every package is accounted for each night, and either arrives or is listed as not sent.
5. Nobody goes hungry: food for a day without any is bought beforehand, where it's sold.
6. No lodge is sent more porters than it has beds.
7. Every day of a trip is paid, including rest and the walk home.
