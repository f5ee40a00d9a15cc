// The JSON documents that a job's results are saved and sent as.
import json { Json }
import ./linework { Day }
import ./off_ground { CodedPoint }
import ./polylines { Polyline }
import ./problems { Problem }
import ./report { Contour }
import ./state { Job }

data ContoursDocument is Json { revision: Int, contours: List<Contour> }
data BreaklinesDocument is Json { revision: Int, breaklines: List<Polyline> }
data ProblemsDocument is Json { revision: Int, problems: List<Problem> }

pub data OffGroundDocument is Json {
  revision: Int,
  lines: List<Polyline>,
  points: List<CodedPoint>,
}

pub data Rendered { contours: Text, breaklines: Text, problems: Text, off_ground: Text? }

pub fn render(job: Job, days: [Day]) -> Rendered {
  // Each document reads back as its part of the job's report.
  spec whole = report.generate(days, job.codes, job.interval)
  claim json.try_decode<ContoursDocument>(result.contours)
    == ContoursDocument { revision: job.revision, contours: whole.contours }
  claim json.try_decode<BreaklinesDocument>(result.breaklines)
    == BreaklinesDocument { revision: job.revision, breaklines: whole.breaklines }
  claim json.try_decode<ProblemsDocument>(result.problems)
    == ProblemsDocument { revision: job.revision, problems: whole.problems }
  claim (result.off_ground is none) == whole.off_ground.is_empty()
  claim if result.off_ground is some(text) {
    json.try_decode<OffGroundDocument>(text) == OffGroundDocument {
      revision: job.revision,
      lines: whole.off_ground.lines,
      points: whole.off_ground.points,
    }
  }

  generated = report.generate(days, job.codes, job.interval)
  revision = job.revision
  Rendered {
    contours: json.encode(ContoursDocument { revision, contours: generated.contours }),
    breaklines: json.encode(BreaklinesDocument { revision, breaklines: generated.breaklines }),
    problems: json.encode(ProblemsDocument { revision, problems: generated.problems }),
    off_ground: if generated.off_ground.is_empty() {
      none
    } else {
      json.encode(OffGroundDocument {
        revision,
        lines: generated.off_ground.lines,
        points: generated.off_ground.points,
      })
    },
  }
}
