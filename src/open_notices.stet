// The open notices, for officers.
import fields
import time
import server/backend { Now, Staff, User }
import ../share/reclaiming { Obstacle, would_take }
import ../share/units { Volume }
import ./access
import ./access { OpenPermit }
import ./account
import ./ledger
import ./notices
import ./state { State }

// The list sorts obstacles in this order, with all the notices that can take nothing as one group.
pub type ObstacleGroup = limit | time | request | nothing_lapsing

table group_of(obstacle: Obstacle) -> ObstacleGroup {
  :too_old or :excused(_) => :limit
  :time_to_answer         => :time
  :request_waiting        => :request
  :nothing_lapsing        => :nothing_lapsing
}

// `obstacle` is none if the water can be reclaimed now.
pub data NoticeRow {
  permit_id: Text,
  number: Text,
  place: Text,
  holder: Text,
  is_own: Bool,
  last_day: time.Date,
  amount: Volume,
  would_take: Volume,
  is_answered: Bool,
  obstacle: Obstacle?,
  group: ObstacleGroup?,
}

pub NoticeRow is fields.Fields

export query list(staff: Staff, db: State, now: Now) -> List<NoticeRow> {
  user = User.of_staff(staff)
  db.notices.all().keys().map(id => row_for(db, user, access.open(db, user, id), now))
}

fn row_for(db: State, user: User, opened: OpenPermit, now: Moment) -> NoticeRow {
  notice = ledger.open_notice_of(db, opened, now) else fail notices.none_open()
  (permit, years, brief) = (opened.permit, ledger.years_of(db, opened, now), notice.in_brief())
  obstacle = reclaiming.obstacle(brief, permit.volume, years)
  NoticeRow {
    permit_id: opened.id,
    number: permit.number,
    place: permit.place,
    holder: account.name_of(db, permit.holder_id),
    is_own: opened.is_held_by(user),
    last_day: notice.served.last_day,
    amount: notice.served.amount,
    would_take: would_take(brief, years.standing(permit.volume)),
    is_answered: notice.served.answer is not none,
    obstacle,
    group: obstacle.map(group_of),
  }
}
