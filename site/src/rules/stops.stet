// Stop once, say why, then go ahead. A change that could erase another tab's work unseen fails with
// a Stop, and changes nothing. The member is shown its reason, and has then seen the news, so their
// next try goes ahead unless there's more.
//
// The stops differ in what counts as news, since that depends on what the member decided.

pub type Stop =
  // An edit is about one thing, so only a change to that is news (unseen.stet).
  | outdated_edit
  // A theorem without one of its picks would say more than the member did, so they're named.
  | lost_picks(news: Text)
  // A cell has no dialog that opens, so its news is what came while a note waited (drafts.stet).
  | entry_under_note
  // These three are about the whole catalog, so any change is news. The first two have a list
  // that's brought up to date, which the member should read before they try again.
  | outdated_merge
  | outdated_deletion
  | outdated_replacement
  // Only a replacement writes over a save that this tab can't show, so nothing else is stopped by
  // it.
  | hidden_save

const changed_this = "Another tab has changed this, so nothing was done."
const changed_catalog = "Another tab has changed the catalog"
const try_again = "Try again if you still mean to."

pub fn Stop.reason(self) -> Text {
  match self {
    :outdated_edit => "{changed_this} {try_again}"
    :lost_picks(news) => "{changed_this} {news} {try_again}"
    :entry_under_note => "Another tab has changed this entry since you began your note, so nothing was done. {try_again}"
    :outdated_merge => "{changed_catalog}, so nothing was merged. The preview is now up to date."
    :outdated_deletion => "{changed_catalog}, so nothing was deleted. The list is now up to date."
    :outdated_replacement => "{changed_catalog}, so nothing was replaced. {try_again}"
    :hidden_save => "Another tab has saved something that this one doesn't show, so nothing was replaced. Undo couldn't bring that back, so download a copy there first. {try_again}"
  }
}
