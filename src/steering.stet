// The old point's side of a handover. It offers one tablet at a time to a neighbor, and invites
// the tablet once the neighbor has agreed. It can only read the point's clients, so nothing that
// happens here can cut a tablet off.
import ./airtime { Load, cost }
import ./client { Client, Clients }
import ./plan { Estimate, Plan }
import ./protocol {
  Answer, ChannelId, Invitation, Message, MoveId, Offer, Outbox, PointId, Reply, Session, TabletId,
}
import ./setbacks { Setbacks }

const search_interval = 100ms
const offer_retry = 50ms
const reply_timeout = 200ms
const invitation_retry = 20ms
const answer_timeout = 200ms

// How long a tablet's sighting of a neighbor can justify a move. A beacon comes every 100ms, and
// the hello that reports it up to 100ms later, so this leaves room for one beacon to be lost.
const signal_lifetime = 300ms

// How long a point believes what it last learned of a neighbor, at the least.
const news_lifetime = 2s

// Another channel's load, as one of its points gave it.
data News { load: Load, until: Duration }

type Stage =
  | offered(retry_at: Duration, deadline: Duration)
  | agreed(target_load: Load)  // The tablet hasn't been asked yet.
  | invited(target_load: Load, retry_at: Duration, deadline: Duration)
  // The tablet will come back, turn up elsewhere or time out, so this needs no deadline.
  | accepted

data Move {
  id: MoveId,
  tablet: TabletId,
  session: Session,
  target: PointId,
  target_channel: ChannelId,
  offered: Estimate,  // The neighbor reserves room by this.
  stage: Stage,
}

// What a point knows beyond its own tablets: its channel's served load, and each point's channel.
pub data Outlook { served_load: Load, channel_ids: [ChannelId] }

data Candidate { tablet: TabletId, target: PointId, estimate: Estimate }

pub type Steering {
  pub readonly point: PointId,
  move: Move? = none,
  news: Map<ChannelId, News> = Map(),
  silent_until: Map<PointId, Duration> = Map(),  // For the neighbors that didn't reply.
  next_search_at: Duration = 0s,
  round_started_at: Duration? = none,  // A round lasts until a search finds nothing to try.
  moves_started: Int = 0,
  pub readonly setbacks: Setbacks = Setbacks.new(),
  // All that it has heard since booting.
  replies: ProofOnly<List<(PointId, Reply)>> = proof_only([]),
}
  claim if @move is some(move) { move.target != @point }

  // A move only goes ahead on its own target's word.
  claim if @move is some(move) and move.stage is :agreed(load) | :invited(load, _, _) {
    @replies.has((move.target, Reply { move: move.id, is_accepted: true, load }))
  }

// Rule 1. An invitation's Plan has an adequate signal, lowers the busier load and fits the
// neighbor. This says that the figures in it are this tablet's, this channel's and those of
// the neighbor that it names, and that the tablet needs no more room than its offer asked for.
pub spec fn Steering.justifies(
  self,
  now: Duration,
  clients: Clients,
  served_load: Int,
  channel_ids: [ChannelId],
  message: Message,
) -> Bool {
  :down(from, tablet, :invitation(invitation)) = message else return true
  client = clients.get(tablet) else return false
  sighting = client.signals.get(invitation.target) else return false
  move = @move else return false
  estimate = invitation.plan.estimate
  :invited(neighbor_load, _, _) = move.stage else return false
  agreement = Reply { move: invitation.move, is_accepted: true, load: neighbor_load }

  from == @point
    and invitation.target != @point
    and invitation.session == client.session
    and not client.has_moved_on
    and estimate.demand == client.demand
    and estimate.source_signal == client.signal
    and estimate.target_signal == sighting.signal
    and now - sighting.at < 300ms
    and estimate.source_load == served_load
    and estimate.is_within_channel
      == (channel_ids.get(Int(invitation.target)) == channel_ids.get(Int(from)))
    and (estimate.is_within_channel or estimate.target_load == neighbor_load)
    and @replies.has((invitation.target, agreement))
    and invitation.move == move.id
    and cost(estimate.demand, estimate.target_signal)
      <= cost(move.offered.demand, move.offered.target_signal)
}

pub fn Steering.new(point: PointId) -> Steering { Steering { point } }

// Flash memory holds what was learned about tablets. It also holds the count of moves, so that a
// late reply can't be taken for a new move's.
pub fn Steering.after_reboot(take self) -> Steering {
  Steering { point: @point, moves_started: @moves_started, setbacks: @setbacks }
}

pub fn Steering.is_moving(self) -> Bool { @move is not none }

pub fn Steering.wants_a_turn(self, now: Duration) -> Bool { now >= @next_search_at }

// Call this when the point's turn comes, and then at every tick for as long as it's moving a
// tablet.
pub fn Steering.tick(
  edit self,
  now: Duration,
  clients: Clients,
  outlook: Outlook,
  edit out: Outbox,
) {
  claim out.extends(old out)
  claim every message in out.since(old out) {
    @justifies(now, clients, outlook.served_load, outlook.channel_ids, message)
  }

  claim @replies == old @replies

  if @move is none { @search(now, clients, outlook) }
  if @move is some(move) { @follow(now, move, clients, outlook, edit out) }
}

// News and pauses only run out between rounds. Otherwise, with enough neighbors or tablets that are
// no use, the first would be due again before the point got to one that is.
fn Steering.search(edit self, now: Duration, clients: Clients, outlook: Outlook) {
  @next_search_at = now + search_interval
  round_started_at = @round_started_at.take() else now
  best = @best_candidate(now, round_started_at, clients, outlook) else return
  @round_started_at = round_started_at
  @start(now, best, clients, outlook.channel_ids[Int(best.target)])
}

// The move that leaves the busier channel with the least load, and among those, the neighbor.
fn Steering.best_candidate(
  self,
  now: Duration,
  round_started_at: Duration,
  clients: Clients,
  outlook: Outlook,
) -> Candidate? {
  claim if result is some(best) { best.target != @point }

  var candidates = List<Candidate>()
  for tablet, client in clients {
    if client.has_moved_on { continue }
    for target, _ in client.signals {
      if target == @point or not @setbacks.allows(round_started_at, tablet, target) { continue }
      if @is_silent(round_started_at, target) { continue }
      neighbor_load = @believed_load(round_started_at, outlook.channel_ids[Int(target)])
      plan = @plan_move(now, client, target, outlook, neighbor_load) else continue
      candidates.push(Candidate { tablet, target, estimate: plan.estimate })
    }
  }

  candidates.min_by(each => (each.estimate.peak_after(), each.estimate.target_load_after()))
}

fn Steering.is_silent(self, as_of: Duration, neighbor: PointId) -> Bool {
  @silent_until.get(neighbor) is some(until) and as_of < until
}

// With no news, a channel is taken to be idle. An offer will find out.
fn Steering.believed_load(self, as_of: Duration, channel: ChannelId) -> Load {
  if @news.get(channel) is some(news) and as_of < news.until { news.load } else { 0 }
}

// `neighbor_load` isn't needed for a move within the channel, as the point knows that one's load.
fn Steering.plan_move(
  self,
  now: Duration,
  client: Client,
  target: PointId,
  outlook: Outlook,
  neighbor_load: Load,
) -> Plan? {
  sighting = try client.signals.get(target)
  if now - sighting.at >= signal_lifetime { return none }
  is_within_channel = outlook.channel_ids[Int(target)] == outlook.channel_ids[Int(@point)]
  Plan.of(Estimate {
    demand: client.demand,
    source_signal: client.signal,
    target_signal: sighting.signal,
    source_load: outlook.served_load,
    target_load: if is_within_channel {
      outlook.served_load - cost(client.demand, client.signal)
    } else {
      neighbor_load
    },
    is_within_channel,
  })
}

fn Steering.start(
  edit self,
  now: Duration,
  candidate: Candidate,
  clients: Clients,
  target_channel: ChannelId,
) {
  proved require candidate.target != @point

  Candidate { tablet, target, estimate } = candidate
  @moves_started += 1
  id = MoveId(@moves_started)
  session = clients[tablet].session
  stage = Stage.offered(retry_at: now, deadline: now + reply_timeout)
  @move = Move { id, tablet, session, target, target_channel, offered: estimate, stage }
}

pub fn Steering.hear_reply(edit self, now: Duration, from: PointId, reply: Reply) {
  claim @replies == old @replies + [(from, reply)]

  @replies = proof_only(@replies + [(from, reply)])
  edit move = @move else return
  if from != move.target or reply.move != move.id { return }
  if move.stage is not :offered(_, _) { return }
  @news[move.target_channel] = News { load: reply.load, until: now + news_lifetime }
  if reply.is_accepted {
    move.stage = :agreed(reply.load)
  } else {
    // If the offer rested on a wrong guess, another neighbor may do, so there's no need to wait.
    if reply.load > move.offered.target_load { @next_search_at = now }
    @move = none
  }
}

pub fn Steering.hear_answer(
  edit self,
  now: Duration,
  id: MoveId,
  answer: Answer,
  edit out: Outbox,
) {
  edit move = @move else return
  if id != move.id { return }
  match answer {
    :yes => {
      move.stage = :accepted
      @setbacks.forget_refusals(move.tablet)
    }
    :no => @end_in_refusal(now, move.tablet, edit out)
  }
}

fn Steering.follow(
  edit self,
  now: Duration,
  move: Move,
  clients: Clients,
  outlook: Outlook,
  edit out: Outbox,
) {
  proved require @move == move

  client = clients.get(move.tablet) else return @end(edit out)  // It has left.
  if client.has_moved_on { return @end(edit out) }
  if client.session != move.session {  // It has left, and come back.
    if move.stage is :accepted { @setbacks.add_failed_move(now, move.tablet, move.target) }
    return @end(edit out)
  }

  match move.stage {
    :offered(_, deadline) if now >= deadline => {
      @silent_until[move.target] = now + news_lifetime
      @end(edit out)
    }
    :offered(retry_at, deadline) => if now >= retry_at {
      offer = Offer { move: move.id, tablet: move.tablet, estimate: move.offered }
      out.send(:peer(@point, move.target, :offer(offer)))
      @move = Move { ..move, stage: :offered(now + offer_retry, deadline) }
    }
    :agreed(target_load) => if @invite(now, move, client, outlook, target_load, edit out) {
      @move = Move {
        ..move,
        stage: :invited(target_load, now + invitation_retry, now + answer_timeout),
      }
    } else {
      @end(edit out)
    }
    :invited(_, _, deadline) if now >= deadline => @end_in_refusal(now, move.tablet, edit out)
    // Once a tablet has been asked, the point waits for its answer even if the move no longer
    // helps. Otherwise it would never learn that the tablet is silent, and would ask it over and
    // over.
    :invited(target_load, retry_at, deadline) => if now >= retry_at {
      _ = @invite(now, move, client, outlook, target_load, edit out)
      @move = Move { ..move, stage: :invited(target_load, now + invitation_retry, deadline) }
    }
    :accepted => {}
  }
}

// Loads and signals change, so each copy of an invitation is justified afresh. Returns false, and
// sends nothing, if it can't be.
fn Steering.invite(
  self,
  now: Duration,
  move: Move,
  client: Client,
  outlook: Outlook,
  target_load: Load,
  edit out: Outbox,
) -> Bool {
  plan = @plan_move(now, client, move.target, outlook, target_load) else return false

  // The neighbor may have promised the rest of its room to others.
  if plan.estimate.target_cost() > move.offered.target_cost() { return false }
  invitation = Invitation { move: move.id, session: move.session, target: move.target, plan }
  out.send(:down(@point, move.tablet, :invitation(invitation)))
  out.note(:invited(@point, move.tablet, invitation))
  true
}

fn Steering.end_in_refusal(edit self, now: Duration, tablet: TabletId, edit out: Outbox) {
  @setbacks.add_refusal(now, tablet)
  @end(edit out)
}

// However a move ends, the neighbor needn't keep room for it any longer.
pub fn Steering.end(edit self, edit out: Outbox) {
  if @move.take() is some(move) { out.send(:peer(@point, move.target, :cancel(move.id))) }
}
