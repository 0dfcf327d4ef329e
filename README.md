# Spacecraft parameter change sets

An HTTP service that divides a batch of parameter changes into small uploads, in an order that keeps
a spacecraft's settings valid if contact ends after any one of them. The release board approves the
sequence, and gets a way back from every stopping point. If no sequence is found, the batch is
blocked and the rules in its way are named.

## Running it

    stet build
    ADMIN_NAME=root ADMIN_PASSWORD='a long password' tmp/main

It listens on `HOST:PORT` (127.0.0.1:8080), and keeps its data in the folder `DATA` (data). The two
`ADMIN_` settings add the first admin.

This takes one batch from submission to close, with curl and jq:

```sh
api() { curl -s "127.0.0.1:8080$2" -H "Authorization: Bearer $1" ${3:+--json "$3"}; echo; }
log_in() { curl -s 127.0.0.1:8080/login --json "$1" | jq -r .token; }

board=$(log_in '{"name": "root", "password": "a long password"}')
api $board /members '{"name": "eve", "password": "another password", "role": "engineer"}'
eve=$(log_in '{"name": "eve", "password": "another password"}')

api $board /spacecraft '{"name": "probe", "upload_limit": 2,
  "values": {"heater_on": 5, "heater_off": 10, "tx": 1, "rx": 1},
  "rules": {"heater": "heater_on + 0.5 <= heater_off", "same-channel": "tx == rx"}}'

# This is blocked: {"reason": "breaks_rules", "rules": ["same-channel"]}
api $eve /spacecraft/probe/batches '{"values": {"tx": 2}}' | jq .obstruction

id=$(api $eve /spacecraft/probe/batches \
  '{"title": "Eclipse", "values": {"heater_on": 15, "heater_off": 20, "tx": 2, "rx": 2}}' | jq -r .id)
api $board /batches/$id/approve '{}' | jq -c '.uploads, .way_back'

# Contact ends after the first upload, and the team decides to go back.
api $eve /batches/$id/progress '{"from": 0, "to": 1}' | jq .stopping_point
api $eve /batches/$id/way-back/1
api $eve /batches/$id/progress '{"from": 1, "to": 0}' | jq .stopping_point
api $board /batches/$id/close '{"stopping_point": 0}' | jq .status
```

## Routes
The roles are `engineer`, `board` and `admin`, and each may do all that the one before it may. A
refusal is `{"error": CODE, "message": …}`. A write to a spacecraft or a batch that's repeated with
the same `Idempotency-Key` header gets its first response.

| Route | Who | Body |
|-|-|-|
| `POST /spacecraft` | board | `name`, `upload_limit`, `values`, `rules` |
| `PUT /spacecraft/:name` | board | `revision` (the one you read), `upload_limit`, `values`, `rules` |
| `GET /spacecraft`, `GET /spacecraft/:name` | engineer | |
| `POST /spacecraft/:name/batches` | engineer | `values`, and optionally `title` and `budget` |
| `GET /spacecraft/:name/batches?limit=&from=` | engineer | Newest first. `from` is a page's `next` |
| `GET /batches/:id` | engineer | |
| `DELETE /batches/:id` | its author | Withdraws a batch that the board hasn't decided on |
| `POST /batches/:id/approve` | board | |
| `POST /batches/:id/reject` | board | `reason` |
| `GET /batches/:id/way-back/:point` | engineer | |
| `POST /batches/:id/progress` | engineer | `from` (the last point reported), `to` |
| `POST /batches/:id/close` | board | `stopping_point` (the last point reported) |
| `POST /login` | anyone | `name`, `password` |
| `POST /logout`, `GET /members` | engineer | |
| `POST /password` | engineer | `old_password`, `password` |
| `POST /members` | admin | `name`, `password`, `role` |
| `PUT /members/:id` | admin | `role`, `disabled` |

**Values** are exact decimals with up to 9 places, within ±9,000,000,000. They may be sent in quotes.

**A rule** compares sums of numbers and parameters, and a parameter may have a coefficient. It can
use `<`, `<=`, `==`, `!=`, `>=`, `>`, `and`, `or` (which binds less tightly) and one `if … then`.
There are no parentheses.

    -40 <= heater_on < heater_off <= 60
    2 * radio_watts + 0.5 * heater_duty <= 120
    if mode == 2 and armed == 1 then valve == 0 or pressure < 3.5

**Stopping point** k is where the spacecraft is after k uploads. Every upload is shown with the
points that it leads `from` and `to`. An approved batch's `way_back` starts at the last point, so
the way back from k is the part of it that begins with `"from": k`. If you can't tell whether upload
k arrived, take the way back from k: its first step is harmless if it didn't.

**A batch's status** is `blocked`, `proposed`, `stale` (the spacecraft has changed since it was
planned), `rejected`, `approved` or `closed`. A blocked one has an `obstruction`:

| `reason` | Its `rules` |
|-|-|
| `breaks_rules` | are broken by the new values themselves |
| `impossible` | leave no order within the upload limit, even with every other rule removed |
| `out_of_budget` | were in the way where the search got furthest. A larger `budget` may find an order |

**The budget** counts steps of the search, so the answer is the same on any machine. It's 50 million
by default and 250 million at most, which takes up to about 5 seconds.

## What's proved, and what's tested
Proved, for every input:
- A rule, once it has been read from its text, is evaluated exactly, with no rounding.
- A sequence is only ever made if every rule holds at each of its stopping points, each upload is
  within the limit, and it sets all of the batch's changes and nothing else. This is checked on every
  call by a proved check, so it doesn't rest on the search.
- The way back from any stopping point of such a sequence restores exactly the starting values. Its
  uploads are within the limit, and every rule holds after each of them. Undoing an upload that never
  arrived changes nothing.
- No route changes a batch's sequence, or approves a batch that's blocked, that's the approver's
  own or that was planned for another revision. Only the board approves, rejects or closes one. No
  route changes a spacecraft's configuration without a new revision, or while it has an open batch.
  These trust the library's store and sign-in, and are checked again at every write.

Only tested:
- Reading a rule's text, and writing values and uploads as JSON.
- That the search finds a sequence if there is one and the budget lasts, and that it names the right
  rules if not. It's compared with trying every sequence, on 2,500 small batches.
- That the routes plan with the right spacecraft and values, and that closing a batch saves the values
  at its stopping point.
- That nothing acknowledged is lost in a crash, a power failure or a disk fault, and that requests
  which arrive together can't both take a spacecraft.
- The largest sizes, which test/run.stet sends to the built server.
