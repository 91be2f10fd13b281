# Notes

## Rules that must always hold
1. A phrase finds a message only if its words stand one after another, in one field of that message.
2. `and`, `or` and `not` find the intersection, the union and the difference of what their sides find.
3. The offset stored for a message is exactly where its separator line begins.
4. If the mailbox has changed anywhere before the index's last offset, the index is refused and
   rebuilt. It is never extended, and never answers a search.
5. An index that was extended finds exactly what a newly built one would.
6. A crash, a second run or a damaged index never gives a wrong answer.
7. My mailbox is never written to.
