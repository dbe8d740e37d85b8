// Terms for the claims of `run`. Each asks about the calls that have been made so far.
part of main

spec fn is_no_sample(path: Path?, options: Options) -> Bool {
  if path is some(target) {
    every sample in options.maori + options.english {
      io.is_same_file(target, sample.path()) returned false
    }
  }
}

spec fn is_not_the_answers(path: Path?, options: Options) -> Bool {
  if path is some(target) and options.answers is some(file) {
    io.is_same_file(target, file.path()) returned false
  }
}

spec fn has_read_bytes() -> Bool {
  any read_article(_) returned bytes { bytes.size > 0 }
}

spec fn is_expendable(out: cli.File) -> Bool {
  any io.stat(path) returned found { path == out.path() and has_nothing_to_lose(found) }
}

spec fn is_as_read(source: Str, options: Options) -> Bool {
  any read_article(path) returned bytes {
    path == options.article?.path() and bytes == source.bytes
  }
}

spec fn is_asked_for(path: Path?, text: Str, options: Options) -> Bool {
  any settling.settle(_, _) returned settled {
    (path == options.out?.path() and text == settled.article.text)
      or (options.review is some(list)
        and path == list.path()
        and review.listing(_, settled.article.doubts) returned text)
  }
}

spec fn has_delivered(options: Options) -> Bool {
  any settling.settle(_, _) returned settled {
    write(options.out?.path(), settled.article.text) returned _
      and any review.listing(_, doubts) returned listing {
        doubts == settled.article.doubts and match options.review {
          some(list) => write(list.path(), listing) returned _
          none => doubts.is_empty() or Stderr.write(listing) returned :done
        }
      }
  }
}
