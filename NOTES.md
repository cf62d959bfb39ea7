# Notes

## Open questions about the spec
- **What is a boundary shared by all of a channel's qualities?** Here each quality may have its own piece length, and a shared boundary is a time at which all of them start a piece. With pieces of 2s, 2s and 6s, that's every 6s. If the lengths are equal, every boundary is shared.
- **Is there one sequence for a channel, or one for each quality?** Here a channel publishes one for each quality, as HLS does. A missed piece is a gap in its own quality, and doesn't hold back the others.
- **May an optional piece keep a slot that a basic piece comes to need later?** Here it may not. It's thrown out, and starts again if there's time.
- **Can the dispatcher fail?** The spec names only worker failures, so it can't.

## Rules that must always hold
1. What has been published never changes. A sequence only grows, in order, and skips no piece.
2. Viewers never wait for a late piece. It's published as a gap once its deadline has passed, and a piece that came back in time is never a gap.
3. An optional quality never takes or keeps a slot that a waiting basic piece needs.
4. A suspended quality returns only after capacity has been steady, and only at a boundary shared by all of its channel's qualities.
5. A delayed or repeated message never undoes a newer one.
6. Every gap and every reduction is explained.
