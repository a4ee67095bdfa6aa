// Every dialog that a permit's screen can open.
import calls { Seen }
import ../../share/units { Year }
import ../../src/history { Version }
import ../../src/permits { Details }
import ./closing_views { CloseDialog }
import ./notice_dialogs { NoticeDialog, NoticeJob }
import ./permit_form { AmendDialog }
import ./year_dialogs { YearDialog, YearJob }

pub type PermitJob = amend | close | notice(NoticeJob) | year(YearJob)

pub view PermitDialog(
  permit: Details,
  seen: Seen<Version>,
  job: PermitJob,
  on.reported: Year,
  on.close,
) {
  match job {
    :amend => if permit.terms is some(terms) {
      <AmendDialog permit={permit} terms={terms} seen={seen} on.close={on.close()}/>
    }
    :close => <CloseDialog permit={permit} seen={seen} on.close={on.close()}/>
    :notice(chosen) => <NoticeDialog
      permit={permit}
      seen={seen}
      job={chosen}
      on.close={on.close()}
    />
    :year(chosen) => <YearDialog
      permit={permit}
      seen={seen}
      chosen={chosen}
      on.reported={on.reported(chosen.year)}
      on.close={on.close()}
    />
  }
}
