# Notes

## Open questions
- **Who may be a student?** The spec doesn't say, so anyone who can reach the service may sign up and book.
- **How do students hear of a move?** Nothing is sent. They read their lesson, whose start is final once its cutoff has passed.
- **Does a late cancellation cost anything?** The service quotes prices and takes no payments, so it only records who canceled, and when.
- **Is a trip a rest?** Taken as no: a change of place needs the whole break and the whole trip.

## Rules that must always hold
1. My lesson moves only within the range that I allowed.
2. My lesson never moves after its notice cutoff.
3. The coach always has the required break between two lessons, and time for the trip if they are in different places. Closing gaps never takes that away, and no time is sold twice.
4. The count of lessons that still fit in a gap is exact: that many fit, and one more doesn't.
5. I can book only a start that is on offer. The least wasteful starts are always on offer, and more are released as the day nears.
6. Only I and the coach can see or cancel my lesson, and its price never changes.
