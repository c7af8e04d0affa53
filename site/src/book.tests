// A book of one job, as it's saved.
pub fn saved_with(job: Job) -> Text { json.encode(Book { jobs: [job], next_id: job.id + 1 }) }
