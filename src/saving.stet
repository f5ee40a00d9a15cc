// Saves how a regeneration ended: its documents, or else why it failed.
part of regeneration

type DocumentName = contours | breaklines | problems | off_ground

fn save(id: Str, job: Job, rendered: Rendered) {
  claim before State.finish(_, finished, revision, _) {
    finished == id and revision == job.revision
  }

  var contents = Map<DocumentName, [u8]>()
  contents[:contours] = rendered.contours.bytes
  contents[:breaklines] = rendered.breaklines.bytes
  contents[:problems] = rendered.problems.bytes
  if rendered.off_ground is some(text) { contents[:off_ground] = text.bytes }

  names = contents.keys()
  attachments.create_many(
    rules.no_caller(),
    job.owner,
    database.upload_folder(),
    contents.values(),
    database,
    (state, _, files) => state.finish(id, job.revision, :ready(documents_from(names, files))),
  )
}

// The files are in the order of their names.
fn documents_from(names: [DocumentName], files: [attachments.File]) -> Documents {
  var file_of = Map<DocumentName, attachments.File>()
  for at, name in names { file_of[name] = files[at] }

  Documents {
    contours: file_of[:contours],
    breaklines: file_of[:breaklines],
    problems: file_of[:problems],
    off_ground: file_of.get(:off_ground),
  }
}

// Another try would end the same way, so there's none until the job changes.
fn give_up(id: Str, job: Job, failure: Failure) {
  logging.error("regeneration failed", [("job", "{id}"), ("failure", "{failure}")])
  database.change(rules.no_caller(), (state, _) => state.finish(id, job.revision, :failed(failure)))
}
