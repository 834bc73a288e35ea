# Today's tables and rules
The steps in src/database.stet add up to this. Change this page when you add a step. A test fails
if the names or the types below aren't those of a new database.

No column may be null. Each trigger and db_rule is checked at the commit, whichever program writes.
Some kept their names when their scope changed, so go by the description. The server library has
tables of its own for accounts, sessions and keys, which aren't listed.

## head
This has one row. Each write to the chain locks it first.

| Column | Type | What it holds |
|-|-|-|
| `id` | bigint | The primary key |
| `seq` | bigint | The highest verified number, or 0 for an empty chain |
| `hash` | text | That entry's hash, or 64 zeros |
| `highest_seq` | bigint | The highest number that was received and not withdrawn, which is where the gaps end. It outlasts a dropped entry, and a withdrawal can lower it |
| `last_withdrawal` | bigint | How many withdrawals there have been |

| Rule | Kind | What it requires |
|-|-|-|
| `head_id_check` | check | `id` is 1 |
| `head_check` | check | `highest_seq` is at least `seq` |
| `head_stays` | db_rule | The row is never deleted |
| `head_never_falls` | db_rule | `seq` never goes down |
| `head_is_verified` | trigger | `seq` and `hash` are those of a verified entry, or of an empty chain |
| `head_never_stops_short` | trigger | When the head moves, no entry with the next number is left waiting |

## entry
This has every entry that was received and not dropped. Several may claim one number, since which is
right can't be told until the head gets there.

| Column | Type | What it holds |
|-|-|-|
| `id` | bigint | The primary key, which rises in order of arrival |
| `seq` | bigint | The number that the entry claims |
| `prev_hash` | text | The hash that it claims for the entry before it |
| `node` | text | The node whose key posted it |
| `action` | text | What was done |
| `actor` | text | Who did it |
| `subject` | text | What it was done to |
| `details` | text | Anything else that the node sent, or an empty text |
| `occurred_at` | timestamptz | When it was done |
| `hash` | text | The hash of the columns from `seq` to `occurred_at`, as they were posted |
| `received_at` | timestamptz | When it was stored |
| `status` | text | Where it stands. Only damage leaves another status than the four below, which is read as `unknown` |
| `withdrawal` | bigint | Which withdrawal, counted from 1, set it aside, or else 0. It stays if the entry is brought back |
| `prior_status` | text | `withdrawn` or `unknown` if a post brought it back from that, and otherwise `waiting` |

src/ledger/history.stet says how a download uses the last two to tell what a status was.

| Rule | Kind | What it requires |
|-|-|-|
| `entry_seq_check` | check | `seq` is from 1 to 2^53 - 1 |
| `entry_action_check` | check | `action` is `push`, `deletion` or `permission_change`, unless the entry is rejected or withdrawn |
| `entry_status_check` | check | `status` is `waiting`, `verified`, `rejected` or `withdrawn` |
| `entry_node_fkey` | foreign key | The node is registered |
| `stored_once` | unique index | No two entries have the same `seq` and `hash` |
| `one_verified_per_seq` | unique index | Each number has at most one verified entry |
| `entry_starts_waiting` | db_rule | A new entry is waiting |
| `settled_entry_stays` | db_rule | Only a waiting entry is deleted |
| `verdict_is_final` | db_rule | A verified or rejected entry is never changed |
| `withdrawn_entry_can_only_join` | trigger | A withdrawn or unknown entry is only changed by a transaction that verifies it, with the same number and hash |
| `verified_entry_is_linked` | trigger | A verified entry holds the hash of the verified one before it, or 64 zeros if it's the first |
| `head_has_reached_settled_entry` | trigger | An entry is only verified or rejected if the head has reached its number. It may also be rejected if it's next, and doesn't hold the head's hash |

| Index | Kind | What it's for |
|-|-|-|
| `waiting_entry` | index | Going through the waiting entries by `seq` and `id` |
| `entry_by_node` | index | Searches by node, in order of `seq` and `id` |
| `entry_by_time` | index | Searches by `occurred_at` |

## received
This has a row for each entry that was left above the head by its post, until it's withdrawn. The
row outlasts the entry's damage or drop, so that a withdrawal can work out `highest_seq` again.

| Column | Type | What it holds |
|-|-|-|
| `seq` | bigint | The number that the entry was posted with. With `hash`, it's the primary key |
| `hash` | text | Its hash, or an empty text if that was already lost when this table was added |

## node
| Column | Type | What it holds |
|-|-|-|
| `name` | text | The primary key, which is part of the hash of each of the node's entries |

## report
This has a row for each check. README.md says what a report's fields mean.

| Column | Type | What it holds |
|-|-|-|
| `id` | bigint | The primary key, which is one more than the highest that the check saw |
| `checked_by` | text | Its author's name and not their id, since the report outlasts them |
| `checked_at` | timestamptz | The moment that the check saw |
| `checked_head` | jsonb | The head at that moment |
| `noted` | jsonb | Every head that was noted |
| `verdict` | text | `unbroken` or `broken` |
| `finding_count` | bigint | How many findings there were |
| `gaps` | bigint | How many gaps were open |
| `waiting` | bigint | How many entries were waiting |
| `findings` | jsonb | The first 1,000 findings |

| Rule | Kind | What it requires |
|-|-|-|
| `report_check` | check | The verdict is `unbroken` just if there are no findings |
| `report_is_final` | db_rule | A report is never changed |
| `report_stays` | db_rule | A report is never deleted |
