// Everything that a customer reads is written twice, once in each language.
import json { Json }

pub table Language | title: Str | tag: Literal {
  english          | "English"  | "en"
  swahili          | "Swahili"  | "sw"
}

pub data Words { english: Text = "", swahili: Text = "" }
pub Words is Json

pub fn Words.new(english: Str, swahili: Str) -> Words { Words { english, swahili } }

pub fn Words.written(self, language: Language) -> Str {
  match language {
    :english => @english
    :swahili => @swahili
  }
}

// A missing translation borrows the other language, so that no option is left as a bare number.
pub fn Words.shown(self, language: Language) -> Str {
  claim if language == :english and not @english.is_blank() { result == @english.trim() }
  claim if language == :swahili and not @swahili.is_blank() { result == @swahili.trim() }
  claim if @swahili.is_blank() { result == @english.trim() }
  claim if @english.is_blank() and not @swahili.is_blank() { result == @swahili.trim() }

  if @swahili.is_blank() { return @english.trim() }
  if @english.is_blank() { return @swahili.trim() }
  @written(language).trim()
}

pub fn Words.is_blank(self) -> Bool { @english.is_blank() and @swahili.is_blank() }

expect Words(" Loans ", "Mikopo").shown(:english) == "Loans"
expect Words("Loans", "Mikopo").shown(:swahili) == "Mikopo"
expect Words("Loans", " ").shown(:swahili) == "Loans"
expect Words("", "Mikopo").shown(:english) == "Mikopo"
