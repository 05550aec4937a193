# Notes

## Open questions
- **Should foreign words get Turkish case rules?** The spec says that dotted and dotless I survive, with no exception, and nothing tells a foreign word from a Turkish one. So an outlet that wants capitals gets "OLİVER TWİST".
- **Can a set be a bundle of unrelated books?** For now it's the volumes of one work or numbered series, so that its missing volumes can be worked out.
- **May one outlet have a set while another has its volumes?** The spec's rule is about one feed, so yes, but only if the seller gave those volumes prices of their own.

## Rules that must always hold
1. No outlet shows my copy in a better grade than I gave it, or my set in a better grade than its worst volume.
2. A buyer is always told of missing pages, missing volumes and every other defect. If there's no room to say so, the copy isn't listed.
3. A title is never longer than the outlet allows, and no word in it is cut.
4. A change of case never turns a dotted İ or i into a dotless I or ı, or the other way round.
5. No feed offers my copy both alone and in a set.
6. No copy vanishes: for each outlet, it's either in the feed or in the list of copies held back, with a reason.
7. The catalog is in Turkish alphabetical order.
