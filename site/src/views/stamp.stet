import ../rules/diary { Seal }

pub view Stamp(seal: Seal, is_earned: Bool = true) {
  <span class="stamp" class.unearned={not is_earned}>{seal.title}</span>
}
