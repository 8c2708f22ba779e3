# Notes

## Open questions
- **What is "the same target within the stated tolerance"?** It could mean the name, the position or both, and the spec states no tolerance. The program asks for both, which is safe on every reading. The tolerance is 5 arcseconds unless `--tolerance` gives another. So one transient under two names is listed twice.
- **Should a renewal outlive the request that it renews?** The spec says that the earliest expiry is kept, so a reply can't extend a request, and last week's expired request makes tonight's for the same target expire too.
- **How far must the moon be?** The spec gives no numbers. The program asks for 10° at new moon, rising evenly with the lit fraction to 60° at full moon, even while the moon is below the horizon.
- **Is `RA: 12.5` in hours or degrees?** The spec counts in hours, but many alerts use degrees, and a wrong guess points the telescope at the wrong sky. A lone number with no unit is refused.

## Rules that always hold
1. An accepted target is below airmass 2, and far enough from the moon, at every time that I'm told to observe it. Those times are inside the night's window and before the request expires.
2. A target that I could observe in some minute of the night isn't refused for its airmass, its expiry or the moon.
3. A brighter moon never lets a target be closer to it.
4. Two requests are merged only if they name the same target, at positions within the tolerance of each other.
5. A merged request expires when the earliest of its parts does.
6. A right ascension outside 0 to 24 hours, or a declination outside -90° to +90°, is refused. It's never wrapped, clamped or read in another unit.
7. No mail goes missing: each one is named somewhere in the report.
