// Sheets rise from the bottom of the screen, which keeps their buttons under the thumb.
import widgets/dialog
import ../state/sheets
import ./coin_list { CoinList, CoinSheet }
import ./die_finder { ChangeDie, FindDie }
import ./die_form { FreshDie, RenameDie }
import ./die_sheet { DieSheet }
import ./duplicates { DuplicatesSheet }
import ./merging { ConfirmMerge, FindTwin }
import ./series { Backup, NewSeries }

pub view OpenSheet() {
  sheet = sheets.current else return

  <dialog.Sheet side={:bottom} aria-labelledby="sheet-title" on.close={sheets.leave()}>
    match sheet {
      :find_die(side) => <FindDie side={side}/>
      :fresh_die(side, start) => <FreshDie side={side} start={start}/>
      :die(side, id) => <DieSheet side={side} id={id}/>
      :rename(side, id) => <RenameDie side={side} id={id}/>
      :find_twin(side, id) => <FindTwin side={side} id={id}/>
      :merge(side, first, second) => <ConfirmMerge side={side} first={first} second={second}/>
      :coins => <CoinList/>
      :coin(number, draft) => <CoinSheet number={number} draft={draft}/>
      :change_die(_, _, side) => <ChangeDie side={side}/>
      :duplicates => <DuplicatesSheet/>
      :new_series => <NewSeries/>
      :backup => <Backup/>
    }
  </dialog.Sheet>
}
