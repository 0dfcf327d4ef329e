# Spacecraft parameter change sets

A spacecraft has hundreds of numeric settings, tied together by rules, and each radio upload can carry
only a few of them. This HTTP service divides a batch of new values into small uploads, in an order that
keeps every rule if contact ends after any one of them.

An engineer submits the batch. The release board approves its sequence of uploads, and gets a way back
from every stopping point. If no sequence is found, the batch is blocked and the rules in its way are named.

Engineers can start with [the example](#an-example), and read on through [the routes](#routes). After those
come [what's proved and what's tested](#whats-proved-and-whats-tested), and then
[what an operator needs](#operating-the-service).

## An example
Build the server and start it. It listens on 127.0.0.1:8080, and keeps its data in the folder `data`.

    stet build
    ADMIN_NAME=root ADMIN_PASSWORD='a long password' tmp/main

Then run this in another terminal. It needs curl and jq, and takes one batch from submission to close.

```sh
api() { curl -s "127.0.0.1:8080$2" -H "Authorization: Bearer $1" ${3:+--json "$3"}; echo; }
log_in() { curl -s 127.0.0.1:8080/login --json "$1" | jq -r .token; }

board=$(log_in '{"name": "root", "password": "a long password"}')
api $board /members '{"name": "eve", "password": "another password", "role": "engineer"}'
eve=$(log_in '{"name": "eve", "password": "another password"}')

api $board /spacecraft '{"name": "probe", "upload_limit": 2,
  "values": {"heater_on": 5, "heater_off": 10, "tx": 1, "rx": 1},
  "rules": {"heater": "heater_on + 0.5 <= heater_off", "same-channel": "tx == rx"}}'

# This is blocked: {"reason": "breaks_rules", "rules": ["same-channel"]}
api $eve /spacecraft/probe/batches '{"values": {"tx": 2}}' | jq .obstruction

id=$(api $eve /spacecraft/probe/batches \
  '{"title": "Eclipse", "values": {"heater_on": 15, "heater_off": 20, "tx": 2, "rx": 2}}' | jq -r .id)
api $board /batches/$id/approve '{}' | jq -c '.uploads, .way_back'

# Contact ends after the first upload, and the team decides to go back.
api $eve /batches/$id/progress '{"from": 0, "to": 1}' | jq .stopping_point
api $eve /batches/$id/way-back/1
api $eve /batches/$id/progress '{"from": 1, "to": 0}' | jq .stopping_point
api $board /batches/$id/close '{"stopping_point": 0}' | jq .status
```

## Spacecraft, values and rules
The board declares a spacecraft with its values, its rules and its `upload_limit`, which is how many values
one upload may carry.

**Values** are exact decimals with up to 9 places, within ±9,000,000,000. They may be sent in quotes.
One that has more than 15 significant digits is shown in quotes, as in `"2250000000.123456789"`, so
that a client that reads numbers as 64-bit floats can't round it. The digits are counted from the first
that isn't zero to the last. Every other value is shown as a JSON number.

**A rule** compares sums of numbers and parameters, and a parameter may have a coefficient. It can
use `<`, `<=`, `==`, `!=`, `>=`, `>`, `and`, `or` (which binds less tightly) and one `if … then`.
There are no parentheses.

    -40 <= heater_on < heater_off <= 60
    2 * radio_watts + 0.5 * heater_duty <= 120
    if mode == 2 and armed == 1 then valve == 0 or pressure < 3.5

## Submitting a batch
A submission gives the new `values`, and the reply has either the `uploads` that lead to them or an
`obstruction`. A batch's `status` is `blocked`, `proposed`, `stale` (the spacecraft has changed since it was
planned), `rejected`, `approved` or `closed`. A blocked batch's obstruction has a `reason` and some `rules`.

| `reason` | Meaning |
|-|-|
| `breaks_rules` | The new values themselves break these rules. |
| `impossible` | These rules leave no sequence within the upload limit, even with the temporary values that were offered and every other rule removed. |
| `out_of_budget` | These rules were in the way where the search got furthest. A larger `budget` may find an order. This is also the reason if only sequences of over 5,000 values were found. |

### Temporary values
Some batches can only get through by way of other values, as when a control loop has to be switched off
while its gains change. A submission's `via` offers values for a sequence to pass through, as in
`{"en": [0], "on": {"step": 3}}`. A list offers those values. A step offers the values 1, 2, 3… steps
from the starting value toward the new one, stopping short of it. A *temporary value* is an offered one
that's neither the parameter's starting value nor its final one.
- A parameter in `via` may be sent any number of times, with its starting, final or temporary values,
  and *takes a detour* if that's more than once. It needn't change, and then ends as it began.
- A batch that gets a sequence without `via` gets the same one with it. Otherwise no detour is needless,
  as far as the budget lasts. A sequence carries at most 5,000 values in all.
- An empty list, a step that isn't above zero or is for a parameter that doesn't change, and over 20
  temporary values for one parameter or 2,000 in all get 422 `bad_via`. `unknown_parameter` and
  `no_change` come first.
- The batch shows `via`, with each parameter's temporary values in ascending order, and its
  `starting_values` cover those parameters. Each upload, out or back, has the names of its `temporary`
  values. An open or closed batch has `temporary_on_board`, for its last reported stopping point, and so
  has the spacecraft of an open one. Each of the three is left out if it would be empty.
- A close with a temporary value on board gets 409 `temporary_values`, after its other refusals. With
  `"keep_temporary": true` it goes ahead, and saves the values at that point.

### The budget
The `budget` counts steps of the search, so the answer is the same on any machine. It's 50 million
by default and 250 million at most. That usually takes a few seconds, and with tens of thousands of
tangled rules it can take over 10. The search for detours has a second budget of the same size. It also
stops, as `out_of_budget`, if the points that it has to remember take over 32 MiB. That or the budget
runs out where many parameters all have to leave their values before anything gains, as when 20 loops
must be off at once. Offering many values can use up that memory at any budget, so if a larger budget
doesn't help, offering fewer may.

## Sending the uploads, and going back
Once the board approves a batch, it's *open* until the board closes it. *Stopping point* k is where the
spacecraft is after k uploads, and every upload is shown with the points that it leads `from` and `to`. The
service doesn't talk to the radio, so you report your progress. Closing the batch saves the values at the
last point that was reported.

### The way back
An approved batch's `way_back` starts at the last point, so the way back from k is the part of it that
begins with `"from": k`. You can also ask for it with `GET /batches/:id/way-back/k`. If you can't tell whether
upload k arrived, take the way back from k: its first step is harmless if it didn't.

That route takes `to`, the stopping point to go back to, and gives just the uploads that lead there. It's
a whole number from 0 to the point that you ask from, and 0 by default. Anything else gets 400 `bad_request`.

### Smaller uploads
If the link has weakened, ask for the way back with `upload_limit`, a whole number from 1 to 1,000. It then
has at most that many values in each upload. Any other limit gets 400 `bad_request`. Asking stores nothing.
- An upload that fits is shown as it is, and uploads are never joined. A larger one is replaced by
  parts, which carry each of its values once. Each has the upload's `from` and `to`, its own `temporary`
  names, `part`, counted from 1, and `parts`, their number.
- **Send the parts in order.** Every rule holds after each one, so contact may end anywhere. Report
  progress once an upload's last part has arrived.
- If contact ends partway through an upload, finish it with the same limit, since another limit's parts
  are only safe from a stopping point. An upload is cut the same way whichever points you ask from and to,
  and it's harmless to send it again from part 1.
- There are as few parts as the rules allow, which may be more than the limit alone would need. The
  search for fewer has 50 million steps. If they run out, as they can with dozens of groups of values that
  must each change together, the cut is still safe but may have more parts than it needs.
- If an upload has no safe cut, as with `tx == rx` at a limit of 1, the request gets 422 `impossible`.
  If none was found in the request's 250 million steps, it gets 422 `out_of_budget`. The message names the
  first such upload on the way back, and the rules in the way. Ask with that upload's `from` as `to` to go
  as far as you can, or with a larger limit. Uploads beyond `to` never cause a refusal.

## Routes
The roles are `engineer`, `board` and `admin`, and each may do all that the one before it may.

| Route | Who | Body, or notes |
|-|-|-|
| `POST /spacecraft` | board | `name`, `upload_limit`, `values`, `rules` |
| `PUT /spacecraft/:name` | board | `revision` (the one you read), `upload_limit`, `values`, `rules` |
| `GET /spacecraft`, `GET /spacecraft/:name` | engineer | |
| `POST /spacecraft/:name/batches` | engineer | `values`, and optionally `via`, `title` and `budget` |
| `GET /spacecraft/:name/batches?limit=&from=` | engineer | Newest first. `from` is a page's `next` |
| `GET /batches/:id` | engineer | |
| `DELETE /batches/:id` | its author | Withdraws a batch that the board hasn't decided on. The board may also remove anyone's blocked batch |
| `POST /batches/:id/approve` | board | |
| `POST /batches/:id/reject` | board | `reason` |
| `GET /batches/:id/way-back/:point?to=&upload_limit=` | engineer | Both are optional |
| `POST /batches/:id/progress` | engineer | `from` (the last point reported), `to` |
| `POST /batches/:id/close` | board | `stopping_point` (the last point reported), and optionally `keep_temporary` |
| `POST /login` | anyone | `name`, `password` |
| `POST /logout`, `GET /members` | engineer | |
| `POST /password` | engineer | `old_password`, `password` |
| `POST /members` | admin | `name`, `password`, `role` |
| `PUT /members/:id` | admin | `role`, `disabled` |

- A refusal is `{"error": CODE, "message": …}`. A 503 or a 507 may mean that the service is short of
  [memory](#memory).
- A write to a spacecraft or a batch that's repeated with the same `Idempotency-Key` header gets its first
  response, or 409 `already_done` if that was over 1 MiB, or over 2,000 bytes while half of memory was in use.
- On a route for spacecraft or batches, a field that the route doesn't take gets 400 `unknown_name`, whether
  it's in the query or in the body. Its name is in `field`, and nothing is done. A 401 or a 403 for your role
  comes first.
- The routes for accounts ignore a query. A route that takes no body, such as an approval, ignores one.
- A request's body may be 4 MiB for a spacecraft, 256 KiB for a submission, and 128 KiB for anything else.

## What's proved, and what's tested
The proofs have these limits in common.
- They're about the values that were declared and reported. The service can't tell what's really on board.
- They take as given how a rule's text is read and how a number is written, which are only tested. They
  trust the library's store, sign-in, routing and JSON.
- They don't cover the searches for a sequence and for smaller uploads. A proved check runs on each
  answer that a search gives, and the request fails if the check refuses it. So what you're given is
  safe, but it isn't proved that you'll be given anything.
- What they say of safe values, sequences and ways back assumes that the store began empty under this
  version. Nothing checks again what an earlier version saved.

### Proved of the stored data
These hold for every route, including any that's added later. They're in src/validity.stet.
- A spacecraft's values keep all of its rules.
- A proposed or approved batch's sequence is safe for its own spacecraft, as that's now stored. Every
  rule holds at each stopping point, each upload is within the limit, and it ends with the batch's
  changes made and every other parameter as it was. An approved batch can't go stale while it's open.
- Such a sequence only sends new values, and the starting and temporary values of parameters in the
  batch's `via`. It never sends a value that's already on board, and carries at most 5,000 in all.
- The way back from any stopping point of an approved batch restores exactly the starting values. Its
  uploads are within the limit, and every rule holds after each of them. Undoing an upload that never
  arrived changes nothing.
- A batch is blocked as `breaks_rules` just when its new values break some, and it names just those.

### Proved of every change, and checked again at each write
These are in `State.rules`, in src/state.stet.
- Only the board declares or revises a spacecraft, or approves, rejects or closes a batch. Each
  decision is stored with the member who made it.
- No batch is approved that's blocked, that's the approver's own or that was planned for another
  revision. A batch's values and its sequence or obstruction never change.
- Nobody removes a batch that the board has decided on, and only its author removes one that has a
  sequence. A blocked one is removed only by its author or the board.
- A spacecraft's stored values, rules and limit never change without a new revision, or while it has an
  open batch. Only the values that are shown follow the reports of progress.
- Closing a batch saves the values at its last reported stopping point, as a new revision with the
  same rules and limit. None of them is one of its temporary values, unless the batch is closed with
  `keep_temporary`.

### Proved of what the routes save and show
For a reply, these cover what the route puts in it, but not how that's written as JSON.
- A spacecraft that's declared or revised is saved with the limit, the values and every rule that were
  sent, and with no other rule. If it's refused for broken rules, the list that the message is made
  from has just those. A rule, once it has been read from its text, is evaluated with no rounding.
- A submitted batch is saved for the spacecraft that was named. Its changes lead to the values that
  were asked for, and leave every other as it is. Its `via` has only parameters and values that were
  offered. That it has all of those is only tested.
- The route that closes a batch saves `keep_temporary` as the board sent it.
- A batch is shown with its stored values, starting values, and uploads or obstruction. It's shown
  with a way back just while it's open.
- Without `upload_limit`, `GET /batches/:id/way-back/:point` gives a way back from every stopping point of
  an open batch to every earlier one. Sent from that point, it keeps every rule and the limit, and ends with
  exactly the values at `to`. So does the batch's own `way_back`, sent from the last point to 0. It's only
  tested that these pass through the stopping points that they name, so that you can join one partway.
- A way back that's given with `upload_limit` has no upload over that limit. An upload's parts carry each
  of its values once and nothing else, and are numbered in order. Sent in that order from the upload's
  `from`, they keep every rule after each part, and end exactly at its `to`. The uploads are just those
  that lead to the point that you asked for. A rule may break if you change to another limit partway
  through an upload.
- The values that are shown for a spacecraft keep its rules, even partway through a sequence.

### Only checked at run time
- A spacecraft has at most one open batch, by a unique index.
- The limits of 1,000 spacecraft, and of 1,000 undecided batches for each member.
- A rule only names parameters that exist, and the rules have at most 50,000 terms.

### Only tested
- Reading a rule's text, on examples and 5,000 generated rules.
- Writing a value as JSON, and that a client that uses floats never changes one, on generated values of
  every length.
- That the search finds a sequence if there is one and the budget lasts, and that an `impossible` batch
  names the right rules. It's compared with trying every sequence, on thousands of small batches.
  What an `out_of_budget` batch names is only tested on examples.
- The same with `via`, and that it doesn't alter a sequence that needs no detour, that no detour is
  needless and that no two stopping points are alike.
- That every allowed budget gives a proposed or a blocked batch, on budgets drawn from the whole range.
- That each search counts its steps the same way from one version to the next, on 300 small batches.
- Which offers are refused, and how `via`, `temporary` and `temporary_on_board` are shown.
- That a way back in smaller uploads is only refused if the rules leave no safe cut, and has the fewest
  parts, while the budgets last. Both are compared with trying every cut, on 2,000 small uploads.
- That an upload which fits is shown whole, that an upload gets the same parts whatever was asked
  for, which upload a refusal names, and each part's `temporary`.
- That an open batch which an earlier version saved is shown the same, and can be closed. The files in
  src/before_via/ are a small store that it wrote.
- That valid requests are accepted, that the others get the right status, and that a report of progress
  moves the values that are shown. The server is compared with a plain model, on random requests.
- That an unknown query field is refused, on each route that the server has for spacecraft and batches.
  One in a body is only tried on a submission and a close.
- That revising a spacecraft to what it already is keeps its revision.
- The rest of each reply, such as a batch's status and who decided on it.
- That strangers are refused, that only an admin adds a member or changes a role, that only a first
  admin changes an admin, and that nobody changes a first admin.
- That nothing acknowledged is lost in a crash, a power failure or a disk fault, and that requests
  which arrive together can't both take a spacecraft.
- That reports, closes and removals work when the store is full. test/run.stet fills a real one, with
  200 submissions at a time, and then reports and closes on the largest spacecraft and the longest
  sequence. It also has the largest upload cut there. test/full_store.stet fills one with spacecraft,
  with revisions and with keys.
- That reports and closes work while others submit, declare, revise and cut, and that a submission which
  is turned away then gets 503 or 507 and stores nothing. test/busy_server.stet and test/crowded.stet try
  that on the built server.
- The largest sizes, which test/run.stet sends to the built server.

## Operating the service
The server reads these environment variables.

| Variable | Meaning |
|-|-|
| `HOST`, `PORT` | Where it listens, which is 127.0.0.1 and 8080 by default |
| `DATA` | The folder for its data, which is `data` by default |
| `ADMIN_NAME`, `ADMIN_PASSWORD` | A first admin to add |
| `STET_MEMORY` | Its memory limit. For a spacecraft of the largest size, allow 400M or more |

### Admins
Nobody joins by themselves: an admin adds each member.

An admin whom the `ADMIN_` settings add is a *first admin*, and may disable, enable or
change the role of any admin who isn't one. Other admins can't change an admin. Nobody can change a
first admin, and no route makes one. Both kinds are shown as `admin`, and are otherwise alike.
- A first admin's account is handed over by changing its password, with `POST /password`. That ends
  its other sessions. Changing `ADMIN_PASSWORD` doesn't, since each `ADMIN_NAME` is only added once.
- Admins in data that was saved before there were first admins stay ordinary admins, even the one that
  the settings added. Starting on that data with a new `ADMIN_NAME`, which no member has, adds a first
  admin, who may change them.

### Memory
**When the store is full,** a write to a spacecraft or a batch gets 507. A report of progress, a close and
the removal of a batch still work, so the board can make room by removing blocked batches. If there's no
room to keep the `Idempotency-Key` of one of those, it's carried out as if it had none. A repeat of it is
then judged as a new request, so a report's would usually get 409 `moved`.

Submissions and declarations stop 96 MiB short of 75% of the memory limit, `STET_MEMORY`, or at 55% if
that's more, which leaves the memory that a close needs. Revisions, approvals, rejections and the keeping
of keys stop a little later: 88 MiB short, or at 57%. So the board can also make room by revising a
spacecraft to have fewer rules.

**Large work takes turns.** Submissions, declarations, revisions and ways back with `upload_limit` run one
at a time for each 112 MiB that's free below 75% of memory, and at least one at a time. The rest wait.
- One that has waited for 90 s gets 503 `busy`. So does one that finds its line full, at one request for
  each 4 MiB of the memory limit. Submissions have their own line, and so do ways back.
- One that runs out of memory gets 507. Nothing is stored after either refusal.
- A report or a close doesn't take a turn unless it finds no memory. Then it goes ahead of those lines,
  and waits only for the few requests at their front. It's carried out as if it had no key.

Plan for these limits:
- Proposed and rejected batches can fill the store, and the board can't remove them. Only its author can
  withdraw a proposed batch. Rejecting it frees nothing, and then nobody can remove it, so the cure is a
  larger limit.
- If the data is already well past those points, as when an earlier version saved it or the limit was
  lowered, a report or a close on a large spacecraft may get 507. Remove blocked batches, or restart with
  a larger limit.
- Just short of full, the largest searches may get 507 though a smaller one would be taken.
- A report or a close that's waiting for memory gets 503 if the work ahead of it takes over 90 s.
- Bodies and responses of over 64 KiB share a 32nd of the memory limit, or 8 MiB if that's more. Beyond
  that a body waits, and a read gets 503. Plain reads take no turn, so they may also get 507 while large
  work runs on a store that's nearly full.
- Writes to accounts aren't held to those points, so that signing in and disabling a member still work.
  They're small, but tens of thousands of them with keys in one day could take a close's memory.
