import test_tabs { BrowserTab, css }

pub fn select(tab: BrowserTab, name: Str) { tab.click(css(".choice .name", text: name)) }

pub fn screens(tab: BrowserTab, language: Str) -> List<Text> {
  tab.texts(css(".screens pre[lang={language}]"))
}
