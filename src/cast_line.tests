test classify {
  "- Seed: moon"                    => :field(:seed, " moon")
  "- Era: the third age"            => :list_item
  "Note: Fled."                     => :note(" Fled.")
  " Note: Fled."                    => :prose
  " \t"                             => :blank
  "   ## Ann Oak (1.2.3.4.5) "      => :person("Ann Oak ", "1.2.3.4.5")
  "    ## Ann Oak (1.2.3.4.5)"      => :prose
  "##Ann Oak (1.2.3.4.5)"           => :prose
  "##\tAnn Oak (1.2.3.4.5)"         => :own_heading
  "\u{feff}## Ann Oak (1.2.3.4.5)"  => :own_heading
  "### Ann Oak (1.2.3.4.5)"         => :own_heading
  "## Ann Oak (1.2.3.4)"            => :own_heading
  "\u{feff}# Empire of Ash"         => :title("Empire of Ash")
  "# Empire of Ash (players' copy)" => :title("Empire of Ash")
  "####### Plans"                   => :prose
}
