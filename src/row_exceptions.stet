// Files each exception under the row that has its word.
import ./hypothesis { Hypothesis }
import ./verdict { Exception }
import ./word { Cell }

pub data RowException { ancestor: Cell, language: Size, exception: Exception }

pub spec fn is_listed(
  rows: [List<RowException>],
  ancestor: Cell,
  language: Size,
  exception: Exception,
) -> Bool {
  exception.spot.row < rows.size and any each in rows[exception.spot.row] {
    each.ancestor == ancestor and each.language == language and each.exception == exception
  }
}

pub fn exceptions_by_row(hypotheses: [Hypothesis], row_count: Size) -> List<List<RowException>> {
  // Each exception is listed under the row that has its word.
  claim result.size == row_count
  claim every hypothesis in hypotheses {
    every development in hypothesis.developments {
      every exception in development.verdict.exceptions {
        is_listed(result, hypothesis.ancestor, development.language, exception)
      }
    }
  }

  var rows = List.filled(row_count, List<RowException>())
  for hypothesis in hypotheses {
    for development in hypothesis.developments {
      for exception in development.verdict.exceptions {
        rows[exception.spot.row].push(RowException {
          ancestor: hypothesis.ancestor,
          language: development.language,
          exception,
        })
      }
    }
  }

  rows
}
