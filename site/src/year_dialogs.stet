// The dialogs that a permit's screen can open about one of its years.
import calls { Seen }
import ../../share/units { Year }
import ../../src/history { Version }
import ../../src/permits { Details }
import ./excuse_dialogs { ExcuseDialog, RevokeDialog }
import ./finding_dialogs { FindingDialog, WithdrawFindingDialog }
import ./report_dialog { ReportDialog }
import ./request_dialogs { AskDialog, DeclineDialog }

pub type Job = report | ask | excuse | decline | revoke | find | withdraw_finding
pub data YearJob { job: Job, year: Year }

pub view YearDialog(permit: Details, seen: Seen<Version>, chosen: YearJob, on.reported, on.close) {
  (year, volume) = (chosen.year, permit.summary.volume)
  record = permit.years.find(year) else return

  match chosen.job {
    :report => <ReportDialog
      permit={permit}
      record={record}
      on.saved={on.reported()}
      on.close={on.close()}
    />
    :excuse => <ExcuseDialog
      seen={seen}
      year={year}
      reason={record.request?.reason else :drought}
      preview={permit.years.preview(volume, year, is_excused: true)}
      on.close={on.close()}
    />
    :ask => <AskDialog permit={permit} year={year} on.close={on.close()}/>
    :decline => <DeclineDialog seen={seen} year={year} on.close={on.close()}/>
    :revoke => <RevokeDialog
      seen={seen}
      year={year}
      preview={permit.years.preview(volume, year, is_excused: false)}
      on.close={on.close()}
    />
    :find => <FindingDialog
      permit={permit}
      record={record}
      seen={seen}
      key={record.year}
      on.close={on.close()}
    />
    :withdraw_finding => <WithdrawFindingDialog
      seen={seen}
      year={year}
      preview={permit.years.preview_finding(volume, year, none)}
      on.close={on.close()}
    />
  }
}
