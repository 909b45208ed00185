#!/bin/sh
# Runs the built program, $PROGRAM, on scenarios at the far ends of what a file can say.
set -eu

expect_text() {
  grep -qF -- "$1" report || { echo "expected '$1' in:"; tail -n 20 report; exit 1; }
}

# Every time is as long as it can be. The retirement is move + delay + lifetime + serve_stale.
most=2147483647
"$PROGRAM" - > report <<END
{"start": "8999-12-31T23:59:59Z", "seed": -9223372036854775808,
 "records": [{"name": "ns.xx", "address": "192.0.2.1", "lifetime": $most, "share": $most}],
 "servers": [{"name": "a", "update_delay": $most, "capacity": 4294967295}],
 "resolver_groups": [{"name": "a", "resolvers": 10, "lookups_per_hour": 0.0001,
   "min_lifetime": $most, "serve_stale": $most, "retries": 255, "retry_after": $most}],
 "timetable": [{"at": $most, "action": "move", "name": "ns.xx", "address": "192.0.2.2"},
   {"at": 0, "action": "retire", "address": "192.0.2.1"}]}
END
expect_text '99420d12h56m28s  9272-03-15T12:56:27Z  retire 192.0.2.1'

# And so is the parent's. The retirement is update + delay + lifetime + serve_stale.
"$PROGRAM" - > report <<END
{"start": "8999-12-31T23:59:59Z",
 "records": [{"name": "ns.xx", "address": "192.0.2.1", "lifetime": 0}],
 "servers": [{"name": "a", "update_delay": 0}],
 "parent": {"names": ["ns.xx"], "lifetime": $most, "update_delay": $most},
 "resolver_groups": [{"name": "a", "resolvers": 10, "lookups_per_hour": 0.0001,
   "serve_stale": $most, "asks_parent": true}],
 "timetable": [{"at": $most, "action": "move", "name": "ns.xx", "address": "192.0.2.2"}]}
END
expect_text '99420d12h56m28s  9272-03-15T12:56:27Z  retire 192.0.2.1'

# And so is round_to. The address could go a second after its third multiple, and waits for the fourth.
"$PROGRAM" - > report <<END
{"start": "8999-12-31T23:59:59Z", "round_to": $most,
 "records": [{"name": "ns.xx", "address": "192.0.2.1", "lifetime": $most}],
 "servers": [{"name": "a", "update_delay": $most}],
 "resolver_groups": [{"name": "a", "resolvers": 10, "lookups_per_hour": 0.0001,
   "min_lifetime": $most, "serve_stale": 1}],
 "timetable": [{"at": $most, "action": "move", "name": "ns.xx", "address": "192.0.2.2"}]}
END
expect_text '99420d12h56m28s  9272-03-15T12:56:27Z  retire 192.0.2.1'

# A million resolvers.
"$PROGRAM" - > report <<END
{"records": [{"name": "ns.xx", "address": "192.0.2.1", "lifetime": "2d"}],
 "servers": [{"name": "a", "update_delay": "1m", "capacity": 100}], "lifetimes_to_try": ["5m"],
 "resolver_groups": [{"name": "a", "resolvers": 1000000, "lookups_per_hour": 0.05}],
 "timetable": [{"at": "2d", "action": "move", "name": "ns.xx", "address": "192.0.2.2"}]}
END
expect_text '2d6m  retire 192.0.2.1'

# Two thousand records, which all move.
for_each_record() {
  awk -v line="$1" 'BEGIN { for (i = 1; i <= 2000; i++) printf (i > 1 ? "," : "") line, i, i }'
}
"$PROGRAM" - > report <<END
{"records": [$(for_each_record '{"name": "r%d", "address": "2001:db8:1::%d", "lifetime": 900}')],
 "servers": [{"name": "a", "update_delay": 5}],
 "resolver_groups": [{"name": "a", "resolvers": 100, "lookups_per_hour": 1000}],
 "timetable": [$(for_each_record \
   '{"at": "1h", "action": "move", "name": "r%d", "address": "2001:db8:2::%d"}')]}
END
expect_text '1h1m5s  retire 2001:db8:1::2000'

# The time taken has to grow with the file, and not with its square. Each of these takes a second or
# two, where comparing every pair of entries would take minutes.
rehearse_promptly() {
  timeout 20 "$PROGRAM" scenario.json > report || { echo "$1 failed, or took too long"; exit 1; }
}

# Prints 100,000 list entries. In each, & is its number, and \1 and \2 are that number's halves.
many() {
  seq 100000 199999 | sed "s/\(...\)\(...\)/$1/" | paste -s -d , -
}

# Prints that many AAAA records, with the lifetime $1.
many_records() {
  many '{"name": "r&", "address": "2001:db8:1::\1:\2", "lifetime": "'"$1"'"}'
}

# Prints a move for each of them, at the time $1.
many_moves() {
  many '{"at": "'"$1"'", "action": "move", "name": "r&", "address": "2001:db8:2::\1:\2"}'
}

records=$(many_records 1d)
dual_stack_records="$records, $(many '{"name": "r&", "address": "192.0.2.1", "lifetime": "1d"}')"
one_server='{"name": "a", "update_delay": 5}'
one_group='{"name": "a", "resolvers": 1, "lookups_per_hour": 1}'
parent=''
write_scenario() {
  printf '{%s"records": [%s], "timetable": [%s], "servers": [%s], "resolver_groups": [%s]}' \
    "$parent" "$1" "$2" "${3:-$one_server}" "${4:-$one_group}" > scenario.json
}

write_scenario "$records" "$(many_moves 2d)"
rehearse_promptly 'moving many records'
expect_text '2d1m5s  retire 2001:db8:1::199:999'

write_scenario "$records" ''
rehearse_promptly 'keeping many records'
expect_text 'Nothing changes.'

write_scenario "$records" \
  "$(many '{"at": "1d", "action": "set_lifetime", "name": "r&", "lifetime": "5m"}'),
   $(many_moves 2d),
   $(many '{"at": "4d", "action": "retire", "address": "2001:db8:1::\1:\2"}')"
rehearse_promptly 'many records that are prepared, and on time anyway'
expect_text '3d5s  retire 2001:db8:1::199:999'
expect_text 'r199999 AAAA ends with a lifetime of 1d, not the 5m that you timetabled.'

write_scenario "$dual_stack_records" \
  "$(many '{"at": "1d", "action": "set_lifetime", "name": "r&", "lifetime": 30}'),
   $(many_moves 2d),
   $(many '{"at": "2d1m", "action": "retire", "address": "2001:db8:1::\1:\2"}')"
rehearse_promptly 'many names that move one record, and are never restored'
expect_text '2001:db8:1::199:999 goes 25s sooner than you timetabled.'
expect_text "Your timetable leaves r199999 A with a lifetime of 30s, and doesn't restore 1d."

write_scenario "$dual_stack_records" \
  "$(many '{"at": "2d", "action": "move", "name": "r&", "address": "192.0.2.2"}'),
   $(many '{"at": "3d", "action": "set_lifetime", "name": "r&", "lifetime": 30}'),
   $(many_moves 4d)"
rehearse_promptly 'many names that move both records, with a cut in between'
expect_text '4d35s  retire 2001:db8:1::199:999'
expect_text "Your timetable leaves r199999 A with a lifetime of 30s, and doesn't restore 1d."

one_record='{"name": "r", "address": "2001:db8::1", "lifetime": 600}'
moves_of_one_record=$(many '{"at": &, "action": "move", "name": "r", "address": "2001:db8:2::\1:\2"}')
write_scenario "$one_record" "$moves_of_one_record"
rehearse_promptly 'moving one record many times'
expect_text '2d7h34m24s   retire 2001:db8:2::199:998'

write_scenario "$one_record" \
  "$(many '{"at": &, "action": "set_lifetime", "name": "r", "lifetime": 1\2}')"
rehearse_promptly 'changing one lifetime many times'
expect_text '2d7h33m19s   lengthen the lifetime of r AAAA to 33m19s'

write_scenario "$one_record" '{"at": "1h", "action": "move", "name": "r", "address": "2001:db8::2"}' \
  "$(many '{"name": "s&", "update_delay": &}')" \
  "$(many '{"name": "g&", "resolvers": 1, "lookups_per_hour": 0.01, "serve_stale": &}')"
rehearse_promptly 'many servers and groups'
expect_text '4d16h7m38s  retire 2001:db8::1'

set_parent() {
  parent="\"parent\": {\"names\": [$1], \"lifetime\": \"2d\", \"update_delay\": \"1h\"},"
}

asking_group='{"name": "a", "resolvers": 1, "lookups_per_hour": 1, "asks_parent": true}'
set_parent "$(many '"r&"')"
write_scenario "$(many_records 3d)" "$(many_moves 4d)" "$one_server" "$asking_group"
rehearse_promptly 'many records that the parent is left with'
expect_text 'Your timetable leaves the parent with 2001:db8:1::199:999 for r199999 AAAA.'
expect_text "The parent's copy holds 2001:db8:1::199:999 until 6d1h."

set_parent '"r"'
write_scenario "$one_record" \
  "$moves_of_one_record,
   $(many '{"at": &, "action": "update_parent", "name": "r"}')" "$one_server" "$asking_group"
rehearse_promptly 'updating the parent many times'
expect_text "The parent's copy holds 2001:db8:2::199:998 until 4d8h33m19s."

# The same again, on the hour.
sed 's/^{/{"round_to": "1h", /' scenario.json > rounded.json
mv rounded.json scenario.json
rehearse_promptly 'rounding many retirements'
grep -q '^4d9h  *retire 2001:db8:2::199:998$' report
expect_text "The parent's copy holds 2001:db8:2::199:998 until 4d8h33m19s."
