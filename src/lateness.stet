// Lets a change say that it's a press of "Finish now", which the rules couldn't otherwise tell from
// any other finish. main.stet says who may do that.
import server/store

// Only what a change adds to these matters, so they aren't saved.
pub type LatePresses { counts: store.Table<Text, Int, store.Unsaved> = store.Table() }  // by survey

pub LatePresses is store.Tables

pub fn LatePresses.new() -> LatePresses { LatePresses {} }

pub fn LatePresses.count(self, survey_id: Str) -> Int { @counts.get(survey_id) else 0 }

pub fn LatePresses.add(edit self, survey_id: Str) { @counts.put(survey_id, @count(survey_id) + 1) }
