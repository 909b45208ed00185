# Reviews
The owner has answered questions 1 to 9 below. README.md and NOTES.md have the rules as they now stand.

## 2027-01-09, after "Propose round times"
**No bug found.**

### What was tried
- 30,000 small random scenarios against a second-by-second model of README.md and NOTES.md, written for this
  review. They mixed `round_to`, parents, shared addresses, moves back and lifetimes of 0. The verdicts, the
  timetables compared, the choice, the proposed steps and the closing lines all agreed.
- A separate simulation with dropped queries, stale copies, retries and an early retirement. Over 100 seeds,
  the mean answers, failures and retries agreed within 1%.
- All 21 cases in examples.jsonl and ticket.jsonl, which match exactly.
- Odd times, dates, addresses and names; a file that's empty, cut short, doubled or linked; repeated members;
  a report given as input; and output that's full or closed. Each was read sensibly or refused.
- 15,200 resolvers with 1,000 records (13 s, 1.5 GB), and 100,000 moving records with 1,000 servers (4 s).
  Moving one record 100,000 times under 5.6 million lookups takes 35 s, against 0.3 s for 10 moves. No real
  timetable is that long, so it isn't counted as a bug.

### For the owner to decide
These all follow NOTES.md. The first three start from this scenario:

    {"records": [{"name": "ns.xx", "address": "192.0.2.1", "lifetime": "2d"}],
     "servers": [{"name": "s", "update_delay": "10m"}],
     "resolver_groups": [{"name": "g", "resolvers": 100, "lookups_per_hour": 60}],
     "timetable": [{"at": "3d", "action": "move", "name": "ns.xx", "address": "192.0.2.2"}]}

1. **Should a proposal warn that it leaves a short lifetime in place for good?** Set the lifetime to 30s at
   1d, and retire 192.0.2.1 at 3d10m30s. "As timetabled" is proposed, with 337,243 queries against 283 for
   "not shortened". It never restores the lifetime, and no line points that out. Retire at 3d11m instead, and
   the same 30s is taken for preparation, and 2d is restored.
2. **Should a safe retirement that's off the hour cause a cut?** Retire 192.0.2.1 at 5d30m, which is "retired
   safely, with 20m to spare". Without `round_to`, nothing is cut. With `"round_to": "1h"`, the proposal cuts
   the lifetime to 6h and retires at 3d7h, nearly two days before you asked, rather than wait 30m until 5d1h.
3. **Is it all right that retirements are always rounded up?** This is the open question in NOTES.md. With
   `"round_to": "1h"` and `"lifetimes_to_try": ["2h"]`, 3d2h10m becomes 3d3h, where the ticket says the nearest
   multiple. A retirement at 3d2h is 10m too early for SPEC.md, so I'd keep it as it is.
4. **Should one failed lookup decide the proposal?** For examples/move.json, seven of the seeds 1 to 8 propose
   "cut to 1h". With `--seed 6`, one of its 22 million lookups fails, so the proposal is "cut to 6h", which
   misses both of your retirements by 3h40m. `tolerated_failures` is the way round that, but it defaults to 0.
5. **Should README.md still advise dividing `resolvers` and `capacity`?** It warns that the proposal may
   change, but not that failures are overstated. Dividing the example's by 4 takes "cut to 1h" from 0 failed
   lookups to 36, and "cut to 15m" from 18 to 371, so the proposal becomes "cut to 6h".

## 2027-01-09, a second look
**No bug found.** This review looked where the one above didn't.

### What was tried
- 6,000 random scenarios with traffic, of which 8 were rightly refused. For the rest:
  - Without `round_to`, each report is the same, byte for byte, as before "Propose round times". The example
    takes no longer either: 7.6 s of processor time against 7.7 s, as medians of ten runs.
  - The charts were read back. Their areas, ticks, marks and shared load scale agree with the tables and the
    steps, and so does the proposal's peak. The dates are right across leap days, offsets and 1970.
  - Shuffling the timetable and running on one core changes nothing but the order of some lines.
  - Each proposal, given back as a timetable, is safe, and lacks no retirement or update of the parent.
- The load with no timetable, against the formula for a steady state. It agrees within 1% from the first ten
  minutes on, with a minimum lifetime, a maximum, a lifetime of 0, and copies from the parent.
- Delays, lifetimes and `round_to` all at their largest, from the latest `start`; 255 retries; rates near 0; and
  more caches than memory can hold, which ends with 102.
- Wrong and extreme options, a folder, a slow pipe, closed input, a byte-order mark, UTF-16, deep nesting,
  wide characters and terminal escapes. Each was read sensibly or refused, and no escape was printed raw.

### For the owner to decide
These all follow NOTES.md. The last three start from the scenario in the review above.

6. **Should a proposal keep a cut for a record that never moves?** Take the IPv6 move and its retirement out of
   examples/move.json. The cut to 1m has no `type`, so it still reaches the AAAA record, and every safe
   timetable keeps it, even "not shortened". The proposal then fails 112 lookups and keeps 192.0.2.1 until
   5d40m. With `"type": "A"` on both lifetime steps, it fails none and retires at 3d2h40m. No line points
   to that cut as the cause. If you also leave out the step that restores the lifetime, the AAAA record
   keeps 1m for good, and only the A record gets a line.
7. **Should an added update wait for a record's last move?** Add a parent that holds ns.xx, with a lifetime of
   2d and a delay of 1d. Retire 192.0.2.1 at 6d, and move again at 30d, to 192.0.2.3. The proposal first
   updates the parent at 30d, and says "Keep 192.0.2.1 for 27d longer than you timetabled". An update at 3d
   lets it go at 6d, as you asked, though 192.0.2.2 then stays until 33d rather than 30d11m.
8. **Should a proposal say when it takes away your margin?** Retire 192.0.2.1 at 30d, as you might for resolvers
   whose habits you don't know. That's "retired safely", and the proposal retires it at 5d10m, with no second
   to spare. A later retirement than yours gets a closing line, but one that's nearly 25 days sooner doesn't.
9. **Should a proposal say when it puts off a lengthening?** Start with a lifetime of 5m, set it to 2d at 1h,
   and retire 192.0.2.1 at 3d1h. The proposal leaves 5m in place until the move at 3d, with 72,459 queries
   against 1,463 for "as timetabled". The steps show that, but no closing line does. No timetable that's
   compared lengthens at 1h and cuts again before the move.
